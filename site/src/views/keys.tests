import test_tabs { css, open_tab, wait }
import ../visitor { is_blue, start_afternoon, tower_notes }

with test_tabs

test "the keys flick pebbles and tip towers" {
  set_time_limit(120s)
  tab = start_afternoon()
  tab.press("b")
  wait(3500ms)
  expect tab.is_visible("He is filming the bell.")
  tab.press("1")
  expect tower_notes(tab)[..2] == ["falling…", "takes 2.8 s"]
}

test "the afternoon waits while the help is open, or the tab is hidden" {
  set_time_limit(120s)
  tab = start_afternoon()
  tab.press("g")
  wait(3500ms)
  before = tab.texts(css(".lookout p"))
  tab.click("How to play")
  tab.press("1")
  wait(8s)
  tab.press("escape")
  expect tab.texts(css(".lookout p")) == before and tab.count(css(".out_of_shot")) == 7

  tab.hide()
  wait(1m)
  tab.show()
  wait(500ms)
  expect tab.is_visible("He is filming the gull.") and tab.texts(css(".lookout p")) != before
}

test "the keys do nothing behind the title" {
  set_time_limit(120s)
  tab = open_tab("/")
  tab.set_frame_rate(4)
  tab.set_reduced_motion(true)
  wait(500ms)
  spire = tab.color_at(css(".stage"), 720, 200)
  for key in ["s", "4"] { tab.press(key) }
  wait(5s)
  expect is_blue(spire) and tab.color_at(css(".stage"), 720, 200) == spire
}
