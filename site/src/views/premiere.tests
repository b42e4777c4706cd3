// A whole premiere. Its openings, holds, mirror and review each have a file of their own.
import test_tabs { BrowserTab, becomes_true, css, wait }
import ../visitor { cathedral_unseen, reach_premiere, start_small }
import ./spectator { blue_on_screen, captions }

with test_tabs

// Whether the glacier's white bulk shows above the seats, as opposed to having sunk out of sight.
fn is_glacier_sitting_up(tab: BrowserTab) -> Bool {
  hall = tab.bounding_box(css(".hall"))
  [0.0, 5.0, 10.0].all(
    down => tab.color_at(css(".hall"), 322, hall.height * 0.4 + 190 + down).r > 170
  )
}

test "the premiere shows the afternoon through his lens, and then the review" {
  set_time_limit(300s)
  tab = start_small()
  reach_premiere(tab, cathedral_unseen)
  expect captions(tab) == ["That winter, the premiere. You attend, in disguise."]
  expect not tab.overflows_horizontally(css("html"))
  expect becomes_true(5s, () => captions(tab) == ["The glacier. Any moment now."])
  expect blue_on_screen(tab) == [true, true] and is_glacier_sitting_up(tab)
  expect becomes_true(12s, () => captions(tab) == ["The seal, inexplicably drenched."])
  tab.click("Pause")
  for key in ["s", "4"] { tab.press(key) }  // It's too late for these.
  wait(3s)
  expect blue_on_screen(tab) == [false, false]
  tab.click("Play")
  expect becomes_true(5s, () => captions(tab) == ["The Needle falls! Wild applause!"])
  wait(250ms)  // A canvas may be painted one frame after the words change.
  expect blue_on_screen(tab) == [true, false] and not is_glacier_sitting_up(tab)

  tab.click("Skip to the review")
  expect tab.texts(css("article h2, .score")) == ["Pym Triumphant", "6 of 7 towers caught on film"]
  expect tab.texts(css(".highlights"))
    == ["▸ Needle ▸ Bishop ▸ Organ ▸ Dowager ▸ Wardrobe ▸ Little Olaf"]
  tab.click("▸ Dowager")
  expect becomes_true(3s, () => captions(tab) == ["The Dowager falls! Wild applause!"])

  tab.type("Wind the film", "200")
  tab.click("Watch again")
  expect captions(tab) == ["The glacier. Any moment now."]
  tab.click("Pause")
  tab.click("Skip to the review")
  tab.click("Another afternoon")
  expect tab.is_visible("You are the ice.") and tab.count(css(".in_shot")) == 7
}
