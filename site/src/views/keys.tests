import test_tabs { css, open_tab, wait }
import ../visitor { is_blue, start_afternoon, tower_notes }

with test_tabs

test "the keys flick pebbles and tip towers" {
  set_time_limit(120s)
  tab = start_afternoon()
  tab.press("b")
  wait(3500ms)
  expect tab.is_visible("He is filming the bell.")
  tab.press("1")
  expect tower_notes(tab)[..2] == ["falling…", "takes 2.8 s"]
}

test "W flicks at the open water, on whichever side of the boat the player has circled to" {
  set_time_limit(120s)
  tab = start_afternoon()
  (presses, goal) = each((0, "rotate(162)"), (10, "rotate(-110)"))
  for _ in 0..presses { tab.press("left") }
  tab.press("w")
  wait(1500ms)
  expect tab.texts(css(".lookout p")) == ["He is filming you.", "Turns to a ripple in 0.4 s"]
  expect tab.attribute(css(".goal"), "transform") == goal
}

test "minus and plus zoom out, and in again" {
  set_time_limit(120s)
  tab = start_afternoon()
  is_spire_there = ["-", "+"].map(key => {
    for _ in 0..3 { tab.press(key) }
    wait(500ms)
    is_blue(tab.color_at(css(".stage"), 716, 120))
  })

  expect is_spire_there == [false, true]
}

test "the afternoon waits while the help is open, or the tab is hidden" {
  set_time_limit(120s)
  tab = start_afternoon()
  tab.press("g")
  wait(3500ms)
  before = tab.texts(css(".lookout p"))
  tab.click("How to play")
  tab.press("1")
  wait(8s)
  tab.press("escape")
  expect tab.texts(css(".lookout p")) == before and tab.count(css(".out_of_shot")) == 7

  tab.hide()
  wait(1m)
  tab.show()
  wait(500ms)
  expect tab.is_visible("He is filming the gull.") and tab.texts(css(".lookout p")) != before
}

test "the keys do nothing behind the title" {
  set_time_limit(120s)
  tab = open_tab("/")
  tab.set_frame_rate(4)
  tab.set_reduced_motion(true)
  wait(500ms)
  spire = tab.color_at(css(".stage"), 720, 200)
  for key in ["s", "4"] { tab.press(key) }
  wait(5s)
  expect is_blue(spire) and tab.color_at(css(".stage"), 720, 200) == spire
}
