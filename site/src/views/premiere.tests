import random
import test_tabs { BrowserTab, TestColor, becomes_true, css, wait }
import ../rules/fjord { Summer }
import ../rules/players { Move, daring_plan }
import ../visitor {
  Dismissal, finish_with, is_blue, make_moves, pose_with, reach_premiere, read_card, skip_to_review,
  start_afternoon, start_summer,
}

with test_tabs

// The Cathedral goes behind his back.
const cathedral_unseen: List<(Int, Move)> = [(0, :lure(:seal)), (3500, :tip(:cathedral))]

// Whether the screen is blue just above the waterline, at the Needle and at the Cathedral.
fn blue_on_screen(tab: BrowserTab) -> List<Bool> {
  box = tab.bounding_box(css(".screen"))
  [0.11, 0.5].map(
    across => is_blue(tab.color_at(css(".screen"), box.width * across, box.height * 0.55))
  )
}

// Whether the glacier's white bulk shows above the seats, as opposed to having sunk out of sight.
fn is_glacier_sitting_up(tab: BrowserTab) -> Bool {
  hall = tab.bounding_box(css(".hall"))
  [0.0, 5.0, 10.0].all(
    down => tab.color_at(css(".hall"), 322, hall.height * 0.4 + 190 + down).r > 170
  )
}

fn captions(tab: BrowserTab) -> List<Text> { tab.texts(css(".caption")) }

test "the premiere shows the afternoon through his lens, and then the review" {
  set_time_limit(300s)
  tab = start_small()
  reach_premiere(tab, cathedral_unseen)
  expect captions(tab) == ["That winter, the premiere. You attend, in disguise."]
  expect not tab.overflows_horizontally(css("html"))
  expect becomes_true(5s, () => captions(tab) == ["The glacier. Any moment now."])
  expect blue_on_screen(tab) == [true, true] and is_glacier_sitting_up(tab)
  expect becomes_true(12s, () => captions(tab) == ["The seal, inexplicably drenched."])
  tab.click("Pause")
  for key in ["s", "4"] { tab.press(key) }  // It's too late for these.
  wait(3s)
  expect blue_on_screen(tab) == [false, false]
  tab.click("Play")
  expect becomes_true(5s, () => captions(tab) == ["The Needle falls! Wild applause!"])
  wait(250ms)  // A canvas may be painted one frame after the words change.
  expect blue_on_screen(tab) == [true, false] and not is_glacier_sitting_up(tab)

  tab.click("Skip to the review")
  expect tab.texts(css("article h2, .score")) == ["Pym Triumphant", "6 of 7 towers caught on film"]
  expect tab.texts(css(".highlights"))
    == ["▸ Needle ▸ Bishop ▸ Organ ▸ Dowager ▸ Wardrobe ▸ Little Olaf"]
  tab.click("▸ Dowager")
  expect becomes_true(3s, () => captions(tab) == ["The Dowager falls! Wild applause!"])

  tab.type("Wind the film", "200")
  tab.click("Watch again")
  expect captions(tab) == ["The glacier. Any moment now."]
  tab.click("Pause")
  tab.click("Skip to the review")
  tab.click("Another afternoon")
  expect tab.is_visible("You are the ice.") and tab.count(css(".in_shot")) == 7
}

// A small window is quicker to paint.
fn start_small(browser: Str = "tab") -> BrowserTab {
  tab = start_afternoon(browser: browser)
  tab.resize(390, 700)
  tab
}

fn start_another(tab: BrowserTab) {
  tab.click("Skip to the review")
  tab.click("Another afternoon")
  tab.click("Go on")
}

const title_caption = "That winter, the premiere. You attend, in disguise."

fn expect_title(tab: BrowserTab) {
  expect captions(tab) == [title_caption] and tab.value("Wind the film") == "0"
  expect tab.texts(css(".projector button")) == ["Pause", "Skip to the review"]
  expect tab.count(css("article")) == 0 and blue_on_screen(tab) == [false, false]
}

// The title stays for four seconds, and then the film runs by itself from its first instant.
fn expect_proper_opening(tab: BrowserTab) {
  expect_title(tab)
  wait(3750ms)
  expect_title(tab)
  wait(250ms)
  expect captions(tab) != [title_caption] and tab.value("Wind the film") == "0"
  wait(1s)
  expect tab.value("Wind the film") != "0" and blue_on_screen(tab) == [true, true]
}

// The ovations from now until the review, in order.
fn ovations_until_review(tab: BrowserTab) -> List<Text> {
  var ovations = List<Text>()
  for _ in 0..400 {
    if tab.is_visible(css("article")) { break }
    for words in tab.texts(css(".ovation")) {
      if ovations.last() != words { ovations.push(words) }
    }

    wait(500ms)
  }

  ovations
}

test "the second and third premieres open as the first does" {
  set_time_limit(300s)
  tab = start_small()
  for last_card in [Dismissal.go_on, :go_on, :click_card] {
    pose_with(tab, Tower.all, last_card: last_card)
    expect_proper_opening(tab)
    start_another(tab)
  }
}

test "a longer second afternoon is shown from its start, with every tower before the review" {
  set_time_limit(300s)
  tab = start_small()
  pose_with(tab, Tower.all)
  start_another(tab)
  wait(20s)
  pose_with(tab, Tower.all)
  expect_proper_opening(tab)
  expect captions(tab) == ["The glacier. Any moment now."]
  expect ovations_until_review(tab)
    == [
      "The Needle", "The Bishop", "The Organ", "The Cathedral", "The Dowager", "The Wardrobe",
      "Little Olaf",
    ].map(tower => "{tower} falls! Wild applause!")
  expect tab.texts(css(".score")) == ["7 of 7 towers caught on film"]
}

test "a shorter second afternoon gets its premiere" {
  set_time_limit(300s)
  tab = start_small()
  wait(20s)
  pose_with(tab, Tower.all)
  start_another(tab)
  pose_with(tab, Tower.all)
  expect_proper_opening(tab)
}

test "a pause at one premiere doesn't hold up the next" {
  set_time_limit(300s)
  tab = start_small()
  pose_with(tab, Tower.all)
  tab.click("Pause")
  start_another(tab)
  wait(20s)
  pose_with(tab, Tower.all)
  expect_proper_opening(tab)
}

test "a second premiere opens properly when its last intertitle runs out" {
  set_time_limit(300s)
  tab = start_small()
  pose_with(tab, Tower.all)
  start_another(tab)
  pose_with(tab, Tower.all, last_card: :run_out)
  expect_proper_opening(tab)
}

// Works the projector at random, and ends at the review, with the film paused or not.
fn meddle(tab: BrowserTab, seed: u64, ends_paused: Bool) {
  var dice = random.new(seed)
  for _ in 0..6 {
    match dice.below(4) {
      0 => tab.click(css(".projector button:first-child"))
      1 => tab.type("Wind the film", "{dice.below(201)}")
      2 => wait(250ms * dice.below(20))
      else => {
        tab.type("Wind the film", "200")
        tab.click("▸ Little Olaf")
      }
    }
  }

  tab.type("Wind the film", "199")
  if tab.is_visible("Play") { tab.click("Play") }
  if ends_paused {
    tab.click("Pause")
    tab.click("Skip to the review")
  }

  expect becomes_true(2s, () => tab.is_visible("Another afternoon"))
  wait(1s)  // A click would miss while the paper is still spinning in.
}

// The words, the winder and the picture, twice a second, through the title and the first falls.
fn opening_of_premiere(tab: BrowserTab) -> List<(Text, Text, List<Bool>)> {
  var seen = List<(Text, Text, List<Bool>)>()
  for _ in 0..20 {
    seen.push((tab.screen(), tab.value("Wind the film"), blue_on_screen(tab)))
    wait(500ms)
  }

  seen
}

test "whatever came before, and however the last card goes, a premiere opens as on a fresh page" {
  set_time_limit(300s)
  last_card = each(Dismissal.all)
  fresh = start_small(browser: "another")
  finish_with(fresh, Tower.all)
  expect_title(fresh)
  expected = opening_of_premiere(fresh)
  fresh.close()

  tab = start_small()
  reach_premiere(tab, cathedral_unseen)
  for round, ends_paused in [true, false] {
    meddle(tab, u64(2 * Int(last_card) + round), ends_paused)
    tab.click("Another afternoon")
    tab.click("Go on")
    finish_with(tab, Tower.all, last_card: last_card)
    expect opening_of_premiere(tab) == expected
  }
}

// Little Olaf is in the lens for the last 38 ms of his fall.
const olaf_glimpsed: List<(Int, Move)> = [(0, :lure(:seal)), (8600, :tip(:olaf))]

const pointing = "Mr. Pym points a long stick at the screen: Little Olaf"

fn is_pointing(tab: BrowserTab) -> Bool { tab.name_of(css(".hall")) == pointing }

// How many frames pass, at four a second, before he puts the stick away.
fn frames_of_hold(tab: BrowserTab) -> Int {
  winder = tab.value("Wind the film")
  for frames in 0..20 {
    if not is_pointing(tab) { return frames }
    expect captions(tab) == ["Little Olaf falls! Wild applause!"]
    expect tab.value("Wind the film") == winder
    wait(250ms)
  }

  panic("the hold didn't end")
}

fn run_to_hold(tab: BrowserTab) {
  for _ in 0..80 {
    if is_pointing(tab) { return }
    wait(250ms)
  }

  panic("the film didn't hold")
}

// Whether Little Olaf is at the screen's left edge, and whether the stick's white tip is beside
// him.
fn olaf_and_stick(tab: BrowserTab) -> (Bool, Bool) {
  (screen, hall) = (tab.bounding_box(css(".screen")), tab.bounding_box(css(".hall")))
  is_olaf_there = is_blue(tab.color_at(css(".screen"), screen.width * 0.036, screen.height * 0.66))
  is_tip_there = [0.67, 0.68, 0.69, 0.7].any(down => {
    color = tab.color_at(css(".hall"), hall.width * 0.18, screen.y + screen.height * down)
    color.a == 255 and color.r > 200
  })

  (is_olaf_there, is_tip_there)
}

test "the film holds on a glimpse while Mr. Pym points it out, and then runs on" {
  set_time_limit(300s)
  tab = start_small()
  reach_premiere(tab, olaf_glimpsed)
  expect tab.name_of(css(".hall")) == "The audience"
  run_to_hold(tab)
  wait(250ms)  // A canvas may be painted one frame after the words change.
  expect olaf_and_stick(tab) == (true, true) and tab.count(css(".ovation")) == 1
  expect frames_of_hold(tab) == 5
  wait(500ms)
  expect not olaf_and_stick(tab).1 and tab.name_of(css(".hall")) == "The audience"
  expect ovations_until_review(tab).size == 7
}

test "a pause stops a hold's clock, winding ends it, and running through it again holds again" {
  set_time_limit(300s)
  tab = start_small()
  reach_premiere(tab, olaf_glimpsed)
  run_to_hold(tab)
  held_at = tab.value("Wind the film").to_int() else panic("no number")
  wait(500ms)
  tab.click("Pause")
  wait(5s)
  tab.click("Play")
  expect frames_of_hold(tab) == 4

  // A notch of the winder is about a quarter of a second.
  tab.type("Wind the film", "{held_at - 6}")
  run_to_hold(tab)
  expect frames_of_hold(tab) == 6

  tab.type("Wind the film", "{held_at - 6}")
  run_to_hold(tab)
  tab.type("Wind the film", "{held_at + 6}")
  expect not is_pointing(tab)
  wait(250ms)
  expect tab.value("Wind the film").to_int() is some(notch) and notch > held_at + 6
}

test "the review counts a close shave, and plays from a second before it, to a groan" {
  set_time_limit(300s)
  tab = start_small()
  reach_premiere(tab, [(0, :lure(:seal)), (8000, :tip(:olaf))])
  tab.resize(320, 640)
  expect_review_fits(tab)
  expect tab.texts(css(".shaves")) == ["1 close shave ▸ Little Olaf"]
  tab.click("▸ Little Olaf")

  // The film runs at 130%, or faster until he turns, so that second takes about 650 ms, and the
  // groan 1,540.
  expect captions(tab) == ["A dry seal, on placid water."]
  var groans = List<Bool>()
  for _ in 0..10 {
    wait(250ms)
    groans.push(tab.name_of(css(".hall")) == "The audience groans")
    expect (captions(tab) == ["Little Olaf, missed by a whisker."]) == groans.last()
  }

  expect groans == List.filled(2, false) + List.filled(6, true) + List.filled(2, false)
}

// How many of the pixels are blue, in a line across the foot of the towers in the mirror.
fn blue_in_mirror(tab: BrowserTab) -> Int {
  height = tab.bounding_box(css(".screen")).height
  List
    .filled_by(64, step => tab.color_at(css(".screen"), 2 * F64(step), height * 0.8))
    .count(is_blue)
}

test "the second summer's film has the Needle falling in the mirror, and the first has no mirror" {
  set_time_limit(300s)
  summer = each(Summer.all)
  tab = start_summer(summer)
  reach_premiere(tab, [(0, :lure(:seal)), (4000, :tip(:needle))])
  tab.click("Pause")

  // A notch of the winder is about a quarter of a second.
  tab.type("Wind the film", "24")
  wait(500ms)
  expect blue_on_screen(tab) == [false, false]
  if summer == :second {
    expect captions(tab) == ["The Needle falls! Wild applause!"] and blue_in_mirror(tab) >= 4
  } else {
    expect captions(tab) == ["A dry seal, on placid water."] and blue_in_mirror(tab) == 0
  }

  expect tab.screen().contains("mirror") == (summer == :second)
}

test "the film holds on a glimpse in the mirror" {
  set_time_limit(300s)
  tab = start_summer(:second)
  reach_premiere(tab, [(0, :lure(:seal)), (4000, :lure(:gull)), (6000, :tip(:needle))])
  expect becomes_true(15s, () => tab.name_of(css(".hall")).ends_with("The Needle"))
  wait(250ms)  // A canvas may be painted one frame after the words change.
  expect blue_in_mirror(tab) >= 4 and blue_on_screen(tab) == [false, false]
}

// How many points are white on a line through "at the very edge", above the Bishop's stick.
fn white_above_stick(tab: BrowserTab) -> Int {
  List
    .filled_by(110, step => tab.color_at(css(".hall"), 35 + F64(step), 253))
    .count(color => color.a == 255 and color.r > 200)
}

test "the film holds on a sliver with the stick and the words, and runs on without either" {
  set_time_limit(300s)
  tab = start_summer(:second)
  reach_premiere(tab, [(0, :lure(:seal)), (4000, :tip(:bishop))])
  words = "Mr. Pym points a long stick at the screen: The Bishop, at the very edge"
  expect becomes_true(15s, () => tab.name_of(css(".hall")) == words)
  wait(250ms)  // A canvas may be painted one frame after the words change.
  expect white_above_stick(tab) > 20 and captions(tab) == ["The Bishop falls! Wild applause!"]
  wait(1s)
  expect tab.name_of(css(".hall")) == words
  wait(250ms)
  expect tab.name_of(css(".hall")) == "The audience"
  wait(250ms)
  expect white_above_stick(tab) == 0 and captions(tab) == ["The Bishop falls! Wild applause!"]
}

// The colors on three lines across the mirror's glass.
fn glass_colors(tab: BrowserTab) -> List<TestColor> {
  wait(500ms)  // A canvas may be painted one frame after the words change.
  height = tab.bounding_box(css(".screen")).height
  [0.65, 0.8, 0.9].flat_map(down => {
    List.filled_by(38, step => tab.color_at(css(".screen"), 10 + 3 * F64(step), height * down))
  })
}

// Whether most of them are the mist's own gray, and none is blue.
fn is_fogged(colors: [TestColor]) -> Bool {
  colors.count(it => (it.r, it.g, it.b) == (142, 142, 142)) > colors.size / 2
    and not colors.any(is_blue)
}

test "the film's mirror is misted however it's wound, and its drops stop for a pause" {
  set_time_limit(300s)
  tab = start_summer(:second)
  reach_premiere(tab, [(0, :lure(:seal)), (4000, :tip(:olaf))])
  tab.click("Pause")

  // A notch of the winder is about a fifth of a second, so these are 12, 8.5, 15 and 12 seconds.
  wound = [60, 42, 75, 60].map(notch => {
    tab.type("Wind the film", "{notch}")
    glass_colors(tab)
  })

  expect wound.map(colors => is_fogged(colors)) == [true, false, false, true]
  expect wound[1].any(is_blue) and wound[0].any(it => it.r > 230) and wound[3] == wound[0]
  expect captions(tab) == ["The seal, inexplicably drenched."]
  wait(10s)
  expect glass_colors(tab) == wound[0]

  tab.click("Play")
  running = glass_colors(tab)
  expect is_fogged(running) and running != wound[0]
}

// Follows the plan, but flicks each pebble as soon as the last card has been read.
fn dare_on_page() -> BrowserTab {
  tab = start_summer(:second)
  for (second, lure, time, tower) in daring_plan {
    make_moves(tab, [(0, :lure(lure)), (time - 1000 * second, :tip(tower))])
    read_card(tab)
  }

  tab
}

fn expect_review_fits(tab: BrowserTab) {
  skip_to_review(tab)
  (picture, paper) = (tab.bounding_box(css(".picture")), tab.bounding_box(css("article")))
  expect paper.y >= 0 and paper.y + paper.height <= picture.height
  expect paper.x >= 0 and paper.x + paper.width <= picture.width
  expect not tab.overflows_horizontally(css("html, article, article button"))
  corner = tab.bounding_box(css(".corner"))
  expect not tab.bounding_boxes(css("article :is(h2, p, button)")).any(box => box.overlaps(corner))
}

test "seven close shaves fit the review at 320 by 640, where the winder has most of the width" {
  set_time_limit(300s)
  tab = dare_on_page()
  expect tab.bounding_box("Wind the film").width > 280
  expect_review_fits(tab)
  expect tab.texts(css("article h2, .score, .shaves p, .new-best"))
    == ["Nothing Happens", "0 of 7 towers caught on film", "7 close shaves", "A new best!"]
  expect tab.count(css(".shaves button")) == 7 and tab.count(css(".highlights button")) == 0
  expect tab.is_visible("Best: 0 caught, 7 close shaves")
}

test "a film can end with the mirror misted, and another afternoon begins with it clear" {
  set_time_limit(300s)
  tab = dare_on_page()
  tab.click("Skip to the review")
  expect is_fogged(glass_colors(tab))
  wait(500ms)  // A click would miss while the paper is still spinning in.
  tab.click("Another afternoon")
  tab.click("Go on")
  expect tab.count(css(".mirror")) == 1 and tab.count(css(".mirror.misted")) == 0
}
