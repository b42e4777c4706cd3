import test_tabs { BrowserTab, css, open_tab, wait }
import ../visitor { is_blue, start_afternoon, tower_notes }

with test_tabs

const stage = css(".stage")

// Where things are at first, in a test's window.
const wardrobe = pixel(910, 290)
const seal = pixel(800, 545)

fn click_at(tab: BrowserTab, at: Pixel) {
  tab.point_at(stage, at.x, at.y)
  tab.pointer_down()
  tab.pointer_up()
}

test "a click on the seal draws him off, and a click on a tower drops it" {
  set_time_limit(120s)
  tab = start_afternoon()
  click_at(tab, seal)
  wait(3500ms)
  expect tab.is_visible("He is filming the seal.")
  expect is_blue(tab.color_at(stage, wardrobe.x, wardrobe.y))
  click_at(tab, wardrobe)
  wait(5s)
  expect tower_notes(tab)[5] == "unseen"
  expect not is_blue(tab.color_at(stage, wardrobe.x, wardrobe.y))
}

test "a drag that starts on a tower circles the fjord, and tips nothing" {
  set_time_limit(120s)
  tab = start_afternoon()
  tab.point_at(stage, wardrobe.x, wardrobe.y)
  tab.pointer_down()
  tab.point_at(stage, wardrobe.x + 300, wardrobe.y)
  tab.pointer_up()
  wait(500ms)
  expect tab.count(css(".in_shot")) == 7
  expect not is_blue(tab.color_at(stage, wardrobe.x, wardrobe.y))
}

test "a touch that's interrupted does nothing, and the next one works" {
  set_time_limit(120s)
  tab = start_afternoon()
  tab.finger_down(stage, wardrobe.x, wardrobe.y)
  tab.cancel_touch()
  wait(500ms)
  expect tab.count(css(".in_shot")) == 7
  tab.finger_down(stage, wardrobe.x, wardrobe.y)
  tab.finger_up()
  wait(500ms)
  expect tower_notes(tab)[5] == "filmed!"
}

fn shades_of_sky(tab: BrowserTab) -> Int {
  var shades = Set<Int>()
  for _ in 0..6 {
    wait(250ms)
    shades.add(tab.color_at(stage, 560, 20).r)
  }

  shades.size
}

test "the picture flickers, except for someone who has asked for less motion" {
  set_time_limit(120s)
  tab = start_afternoon()
  expect shades_of_sky(tab) > 2
  tab.set_reduced_motion(true)
  expect shades_of_sky(tab) == 1
}
