import test_tabs { BrowserTab, css, open_tab, wait }
import ../visitor { is_blue, start_afternoon, tower_notes }

with test_tabs

const stage = css(".stage")

// Where things are at first, in a test's window.
const wardrobe = pixel(910, 290)
const seal = pixel(800, 545)

fn click_at(tab: BrowserTab, at: Pixel) {
  tab.point_at(css(".picture"), at.x, at.y)
  tab.pointer_down()
  tab.pointer_up()
}

test "a click on the seal draws him off, and a click on a tower drops it" {
  set_time_limit(120s)
  tab = start_afternoon()
  click_at(tab, seal)
  wait(3500ms)
  expect tab.is_visible("He is filming the seal.")
  expect is_blue(tab.color_at(stage, wardrobe.x, wardrobe.y))
  click_at(tab, wardrobe)
  wait(5s)
  expect tower_notes(tab)[5] == "unseen"
  expect not is_blue(tab.color_at(stage, wardrobe.x, wardrobe.y))
}

test "a drag that starts on a tower circles the fjord, and tips nothing" {
  set_time_limit(120s)
  tab = start_afternoon()
  wait(1s)
  tab.point_at(stage, wardrobe.x, wardrobe.y)
  tab.pointer_down()
  tab.point_at(stage, wardrobe.x + 300, wardrobe.y)
  tab.pointer_up()
  wait(500ms)
  expect tab.count(css(".in_shot")) == 7
  expect not is_blue(tab.color_at(stage, wardrobe.x, wardrobe.y))
}

test "a touch that's interrupted does nothing, and the next one works" {
  set_time_limit(120s)
  tab = start_afternoon()
  wait(1s)
  tab.finger_down(stage, wardrobe.x, wardrobe.y)
  tab.cancel_touch()
  wait(500ms)
  expect tab.count(css(".in_shot")) == 7
  tab.finger_down(stage, wardrobe.x, wardrobe.y)
  tab.finger_up()
  wait(500ms)
  expect tower_notes(tab)[5] == "filmed!"
}

fn shades_of_sky(tab: BrowserTab) -> Int {
  var shades = Set<Int>()
  for _ in 0..6 {
    wait(250ms)
    shades.add(tab.color_at(stage, 560, 20).r)
  }

  shades.size
}

test "the picture flickers, except for someone who has asked for less motion" {
  set_time_limit(120s)
  tab = start_afternoon()
  expect shades_of_sky(tab) > 2
  tab.set_reduced_motion(true)
  expect shades_of_sky(tab) == 1
}

test "a second click on a card doesn't go through and tip the tower behind it" {
  set_time_limit(120s)
  tab = open_tab("/")
  tab.set_frame_rate(4)
  tab.click("Roll the picture")
  click_at(tab, wardrobe)
  click_at(tab, wardrobe)
  wait(1s)
  expect not tab.is_visible("Go on") and tab.count(css(".in_shot")) == 7
}

test "outside the towers, the picture is pure gray" {
  set_time_limit(120s)
  tab = start_afternoon()
  for x in 40..1280 by 110 {
    for y in 30..690 by 100 {
      color = tab.color_at(stage, F64(x), F64(y))
      expect (color.r == color.g and color.g == color.b) or (505 < x < 1015 and 70 < y < 400)
    }
  }
}

test "the picture shows an alarm before he turns, and then his beam on the seal" {
  set_time_limit(120s)
  tab = start_afternoon()
  unlit = tab.color_at(stage, 680, 600).r
  expect is_blue(tab.color_at(stage, 592, 349))
  tab.press("s")
  wait(1500ms)
  expect tab.color_at(stage, 592, 349).b < 20
  wait(2s)
  expect is_blue(tab.color_at(stage, 592, 349))
  expect tab.color_at(stage, 680, 600).r > unlit + 40
}
