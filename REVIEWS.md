# Reviews

The five bugs below have been mended, and the owner has answered all six questions. README.md gives the rules as they now stand.

## 2027-01-08, of ca2de36

### Bugs, worst first

Each was seen in Chromium. Positions are pixels from the top left of a 1280 by 800 window.

1. **The audience applauds a Bishop that can't be made out.** In the second summer, press S, press 2 four seconds later, drop the other towers and watch the premiere.
   - Right: the Bishop can be seen to fall, or is pointed out. SPEC.md says that "any tower he caught falling is there", and the mirror's ticket (c37809d) that "a tower in it can be made out on a phone". README.md gave 8 by 20 pixels as the smallest.
   - Seen: "The Bishop falls! Wild applause!" runs for the whole fall, while the mirror shows the Needle standing still. The Bishop is a few flecks against the rim, never more than 2.8 pixels wide in a 390-pixel window, or 5.3 at 1280. There's no hold and no stick. The seal puts him just there every time, so this is ordinary play.
2. **A click on one lure can flick the pebble at another.** Start an afternoon, press the left arrow and then the down arrow, and click the white of the bell, at (322, 495).
   - Right: the pebble goes to the bell, as README.md and the help say. Nothing is in front of it.
   - Seen: the label is "Flick at the gull". A click just above, at (335, 485), has him film the gull, and its button drop to "buys 5.0 s". Over a quarter of the bell and its buoy do this, and an eighth do after the left arrow alone. After nine presses of left and one of down, a click on the seal's floe, at (979, 456), has him film the bell. A finger gets no label to warn it.
3. **A click on the fat gull's head misses the gull.** Drop towers 1 to 6, and leave the view as it starts. Click the gull's head, at (372, 352).
   - Right: he films the gull, for the 6.0 seconds on its button.
   - Seen: "He is filming a ripple.", which holds him for 2.6 seconds. At (357, 348), also on its head, the click finds nothing to flick at. It starts with the fifth course of his lunch.

### For the owner to decide

- **Should a sliver count as a glimpse?** A glimpse goes by time alone. In the first summer, flick at the water 40 m east and 17 m north of the boat, and tip Little Olaf at 3.1 s. He's caught and applauded, with no hold, and is never over half a pixel wide on a desk's screen. Bug 1 is the everyday case.
- **Should the mist have a countdown?** In the second summer, tip Little Olaf at 0, flick at the seal at 4.5 s and tip the Needle at 8 s. The words then are "Turns to you in 6.6 s", but the mirror clears and catches it 1.6 seconds later. The only warning is half a second of rubbing, when a tower can't be called back.
- **Should a pebble dead ahead cost the hold?** Flick at the gull at 0, and at the water 54 m west and 3 m north at 3 s. Tip Little Olaf at 4 s. The page still says "He is filming the gull.", but the unseen fall doesn't hold him, and he turns back 4 seconds sooner than without that pebble. The countdown is true, and few spots are dead ahead.
- **Should the review fit a phone on its side?** At 844 by 390, with seven catches, "Another afternoon" and both summers are out of sight until you scroll the paper.

### What else was tried, with no bug found

- 2,000 random afternoons, half in each summer, against a separate model of catches, close shaves, the mist and glimpses. All of them ended. The projector held on each glimpse and nowhere else, at frames of 1 to 250 ms, and each held frame showed its tower. At random moments, a lure's button was compared with what a flick then did, for feints, "too late" and the length of the look.
- Saved bests that were cut short, negative, fractional, huge or impossible, or had an extra field.
- A drag that a card interrupts, keys while the help is open, a double click on "Another afternoon", and keys in the afternoon after it.
- The title, the fjord, the premiere and the review in four small windows, from 320 by 480 to 844 by 390, and the mist at 390 by 700.

The piano wasn't heard, and no browser but Chromium was tried.

## 2027-01-08, a second review, of 9625431

The code is the same as for the review above, whose bugs and questions still stand. This one looked elsewhere.

### Bugs, worst first

Each was seen in Chromium, in the first summer, in a 1280 by 800 window. Times are the afternoon's.

1. **The projector holds on a frame in which the tower is hidden, and Mr. Pym points at what hides it.** Press S at 0, 3 at 4 s, 2 at 7.6 s and 7 at 10.5 s. Drop the other towers, and watch the premiere.
   - Right: the held frame shows Little Olaf. SPEC.md says that "any tower he caught falling is there", and the hold's ticket (7bbdc3d) asks "Show me the glimpse that they're applauding". README.md allows only that spray or a hat may pass in front.
   - Seen: it holds on 12.376 s, under "Little Olaf falls! Wild applause!". A wave covers all but a few specks of him, about a twentieth. The stick ends on that wave, at the foot of the standing Wardrobe. He was in plain view at 12.2 s, which isn't held.
   - Or press S at 0, 4 at 4 s, 1 at 8.2 s and 7 at 10.7 s. The held frame, at 12.698 s, has none of him at all, and the stick points at a flying course of lunch.
   - Both instants are the ones that the ticket's rule picks, so the owner may have to change that rule. It's rare: in 7 of 2,400 random afternoons, a held frame hid over three quarters of its tower's facets.
2. **A double click that closes the help also makes a move.** Start an afternoon, click "How to play", and double-click the right-hand part of "Carry on", at (840, 604).
   - Right: the help closes, and that's all. README.md says "The page does only what you ask". A second click that was meant for an intertitle makes no move, and nor does a second tap on "Carry on" on a phone, where it lies over the buttons.
   - Seen: a pebble flies at the seal, and its button drops from "buys 7.0 s" to "buys 6.0 s". In the middle of "Carry on", it flicks at the water and turns him. A double click just outside the help, at (990, 345), closes it and tips Little Olaf, who is filmed and can't be stood up again.

### For the owner to decide

- **Should the winder skip a long wait?** Leave the page open for half an hour, and then tip all seven towers. The film hurries through the wait in under ten seconds, but all seven falls are in the last fiftieth of the winder. The review's buttons still reach catches and close shaves.
- **Should the letter keys work on any keyboard?** With a Russian layout, the key in the place of S does nothing. The lures' buttons still work.

### What else was tried, with no bug found

- Keys: Caps Lock, the number pad, a French keyboard's shifted digits, and Ctrl, Alt and Meta, which make no move. Keys still work after a click on the sky or the footer, and after Escape.
- Pointers: a right click, a drag that ends over the footer, two fingers at once, a tap that slips, and a double click or tap on a summer's button, on the title and in the review.
- 190 states of the footer from a second summer, each in 130 windows from 320 to 1920 pixels wide. No button moved, and no words overflowed one.
- The piano's signal, measured on the title, behind a card and the help, through seven falls, at the premiere and after ten quick toggles. It stops and starts when it should, never doubles up, and peaks at 0.38 of full scale.
- 400 flicks in one afternoon, after which a frame costs what it did at first, in the fjord and at the premiere.
- The winder, by keys and by a held mouse button, while the film runs.

The piano still hasn't been heard by ear. Touches and keyboards were emulated, and no browser but Chromium was tried.
