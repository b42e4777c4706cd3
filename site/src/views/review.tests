// The next day's paper, which ends the premiere.
import test_tabs { BrowserTab, css, wait }
import ../visitor { dare_on_page, reach_premiere, skip_to_review, start_small }
import ./spectator { captions }

with test_tabs

fn expect_review_fits(tab: BrowserTab) {
  skip_to_review(tab)
  (picture, paper) = (tab.bounding_box(css(".picture")), tab.bounding_box(css("article")))
  expect paper.y >= 0 and paper.y + paper.height <= picture.height
  expect paper.x >= 0 and paper.x + paper.width <= picture.width
  expect not tab.overflows_horizontally(css("html, article, article button"))
  corner = tab.bounding_box(css(".corner"))
  expect not tab.bounding_boxes(css("article :is(h2, p, button)")).any(box => box.overlaps(corner))
}

test "the review counts a close shave, and plays from a second before it, to a groan" {
  set_time_limit(300s)
  tab = start_small()
  reach_premiere(tab, [(0, :lure(:seal)), (8000, :tip(:olaf))])
  tab.resize(320, 640)
  expect_review_fits(tab)
  expect tab.texts(css(".shaves")) == ["1 close shave ▸ Little Olaf"]
  tab.click("▸ Little Olaf")

  // The film runs at 130%, or faster until he turns, so that second takes about 650 ms, and the
  // groan 1,540.
  expect captions(tab) == ["A dry seal, on placid water."]
  var groans = List<Bool>()
  for _ in 0..10 {
    wait(250ms)
    groans.push(tab.name_of(css(".hall")) == "The audience groans")
    expect (captions(tab) == ["Little Olaf, missed by a whisker."]) == groans.last()
  }

  expect groans == List.filled(2, false) + List.filled(6, true) + List.filled(2, false)
}

test "seven close shaves fit the review at 320 by 640, where the winder has most of the width" {
  set_time_limit(300s)
  tab = dare_on_page()
  expect tab.bounding_box("Wind the film").width > 280
  expect_review_fits(tab)
  expect tab.texts(css("article h2, .score, .shaves p, .new-best"))
    == ["Nothing Happens", "0 of 7 towers caught on film", "7 close shaves", "A new best!"]
  expect tab.count(css(".shaves button")) == 7 and tab.count(css(".highlights button")) == 0
  expect tab.is_visible("Best: 0 caught, 7 close shaves")
}
