import test_tabs { BrowserTab, TestColor, becomes_true, css, wait }
import ../rules/fjord { Tower }
import ../solid/place { point }
import ../visitor {
  Dismissal, dismiss_card, finish_with, is_blue, make_moves, open_on_first_card, pose_with,
  skip_to_review, start_afternoon, start_small, tower_notes, wait_for_card,
}

with test_tabs

const stage = css(".stage")

// Where things are at first, in a test's window.
const wardrobe = pixel(910, 290)
const olaf = pixel(990, 345)
const seal = pixel(800, 545)
const water = pixel(640, 620)

fn click_at(tab: BrowserTab, at: Pixel) {
  tab.point_at(css(".picture"), at.x, at.y)
  tab.pointer_down()
  tab.pointer_up()
}

test "a click on the seal draws him off, and a click on a tower drops it" {
  set_time_limit(120s)
  tab = start_afternoon()
  wait(500ms)
  click_at(tab, seal)
  wait(3500ms)
  expect tab.is_visible("He is filming the seal.")
  expect is_blue(tab.color_at(stage, wardrobe.x, wardrobe.y))
  click_at(tab, wardrobe)
  wait(5s)
  expect tower_notes(tab)[5] == "unseen"
  expect not is_blue(tab.color_at(stage, wardrobe.x, wardrobe.y))
}

test "a click on the bell or on the seal's floe has him film it, though another lure is near" {
  set_time_limit(120s)
  (lefts, at, lure) = each((1, pixel(322, 495), "bell"), (9, pixel(979, 456), "seal"))
  tab = start_afternoon()
  for key in List.filled(lefts, "left") + ["down"] { tab.press(key) }
  wait(1s)
  click_at(tab, at)
  wait(3500ms)
  expect tab.is_visible("He is filming the {lure}.")
}

test "a click on the fat gull's head has him film the gull, for as long as its button says" {
  set_time_limit(300s)
  tab = start_afternoon()
  tab.resize(390, 700)
  pose_with(tab, Tower.all[..6])
  tab.resize(1280, 800)
  wait(1s)
  expect tab.texts(css("#gull small")) == ["buys 6.0 s"]
  click_at(tab, pixel(372, 352))

  // He got there 166 ms ago.
  wait(3s)
  expect tab.texts(css(".lookout p")) == ["He is filming the gull.", "Turns to you in 5.9 s"]
}

test "a drag that starts on a tower circles the fjord, and tips nothing" {
  set_time_limit(120s)
  tab = start_afternoon()
  wait(1s)
  tab.point_at(stage, wardrobe.x, wardrobe.y)
  tab.pointer_down()
  tab.point_at(stage, wardrobe.x + 300, wardrobe.y)
  tab.pointer_up()
  wait(500ms)
  expect tab.count(css(".in_shot")) == 7
  expect not is_blue(tab.color_at(stage, wardrobe.x, wardrobe.y))
}

test "a touch that's interrupted does nothing, and the next one works" {
  set_time_limit(120s)
  tab = start_afternoon()
  wait(1s)
  tab.finger_down(stage, wardrobe.x, wardrobe.y)
  tab.cancel_touch()
  wait(500ms)
  expect tab.count(css(".in_shot")) == 7
  tab.finger_down(stage, wardrobe.x, wardrobe.y)
  tab.finger_up()
  wait(500ms)
  expect tower_notes(tab)[5] == "filmed!"
}

// From here the towers fill the picture, so the close-up can't help hiding some of the Needle.
fn circle_behind_close_up() -> BrowserTab {
  tab = start_afternoon()
  for key in ["left", "left", "+", "+", "+", "+", "+"] { tab.press(key) }
  wait(1s)
  tab
}

const on_close_up = pixel(270, 188)
const below_close_up = pixel(280, 320)

// While a tower falls or a pebble flies, more buttons are unusable than those of the towers that
// have gone.
fn is_move_under_way(tab: BrowserTab, towers_gone: Int = 0) -> Bool {
  tab.count(css("footer [aria-disabled=true]")) > towers_gone
}

test "a click on the close-up doesn't tip the tower that it hides" {
  set_time_limit(120s)
  tab = circle_behind_close_up()
  click_at(tab, on_close_up)
  wait(500ms)
  expect tab.count(css(".in_shot")) == 7 and not is_move_under_way(tab)
  click_at(tab, below_close_up)
  wait(500ms)
  expect tab.count(css(".in_shot")) == 6 and is_move_under_way(tab)
}

// A strip of the picture that crosses the place for the pointer's label, and the ice below it.
fn colors_under_close_up(tab: BrowserTab) -> List<TestColor> {
  wait(750ms)
  List.filled_by(20, step => tab.color_at(stage, 275, 218 + F64(step * step) / 3))
}

test "pointing at the close-up lights and names nothing" {
  set_time_limit(120s)
  tab = circle_behind_close_up()
  tab.set_reduced_motion(true)
  tab.point_at(stage, 640, 5)
  unlit = colors_under_close_up(tab)
  tab.point_at(stage, on_close_up.x, on_close_up.y)
  expect colors_under_close_up(tab) == unlit and tab.count(css(".aimed")) == 0
  tab.point_at(stage, below_close_up.x, below_close_up.y)
  expect colors_under_close_up(tab) != unlit and tab.count(css(".aimed")) == 1
}

fn drag(tab: BrowserTab, from: Pixel, offset: Pixel) {
  tab.point_at(stage, from.x, from.y)
  tab.pointer_down()
  tab.point_at(stage, from.x + offset.x, from.y + offset.y)
  tab.pointer_up()
}

fn circle_to_the_west() -> BrowserTab {
  tab = start_afternoon()
  for _ in 0..10 { tab.press("left") }
  wait(1s)
  tab
}

test "from the west, the close-up has moved off the towers, whose tops can be clicked" {
  set_time_limit(120s)
  tab = circle_to_the_west()
  expect is_blue(tab.color_at(stage, 140, 240)) and tab.color_at(stage, 1131, 60).b < 20
  expect tab.bounding_box(css(".corner")).y + tab.bounding_box(css(".corner")).height < 58
  click_at(tab, pixel(140, 240))
  wait(500ms)
  expect tower_notes(tab)[1] == "filmed!"
}

test "a drag that starts on the close-up circles the fjord" {
  set_time_limit(120s)
  tab = circle_to_the_west()
  expect not is_blue(tab.color_at(stage, wardrobe.x, wardrobe.y))
  drag(tab, pixel(1131, 200), pixel(-250, 0))
  wait(500ms)
  expect is_blue(tab.color_at(stage, wardrobe.x, wardrobe.y)) and not is_move_under_way(tab)
}

test "no click or tap on the close-up makes a move, on a desk or a phone" {
  set_time_limit(300s)
  tab = start_afternoon()
  (width, height) = each((1280, 800), (360, 700), (800, 360))
  tab.resize(width, height)
  wait(1s)
  box = tab.bounding_box(stage)
  radius = min(box.width * 0.17, box.height * 0.19)
  var circled = Orbit(), center = pixel(16 + radius, 16 + radius)
  for outward in [pixel(0.6, 0.8), pixel(0, 1), pixel(1, 0)] {
    across = if center.x < box.width / 2 { 250.0 } else { -250.0 }
    drag(tab, center, pixel(across, 30))
    wait(250ms)

    // Circling may have sent it to the other side.
    circled.follow(across, 30, 1)
    center = CloseUp(circled.camera(pixel(box.width, box.height))).center
    click_at(tab, center)

    // Its black rim hides things too.
    rim = center + outward * (radius + 4)
    expect tab.color_at(stage, rim.x, rim.y).b < 20
    tab.finger_down(stage, rim.x, rim.y)
    tab.finger_up()

    // A hand can slip this far in what's still a click.
    drag(tab, rim, outward * 2.9)
    expect not is_move_under_way(tab)
  }
}

test "a click on the water before the glacier leaves it in his picture, and the page says so" {
  set_time_limit(120s)
  tab = start_afternoon()
  (width, height) = each((1280, 800), (360, 700))
  tab.resize(width, height)
  wait(500ms)
  (box, buttons) = (tab.bounding_box(stage), tab.bounding_boxes(css("button")))
  click_at(tab, Orbit().camera(pixel(box.width, box.height)).project(point(3, 0, 60)))
  wait(3s)
  expect tab.is_visible("He is filming a ripple, and you.")

  // The longer line fits, and moves no button from under the player's hand.
  expect not tab.overflows_horizontally(css("html, .lookout"))
  expect tab.bounding_boxes(css("button")) == buttons
}

fn shades_of_sky(tab: BrowserTab) -> Int {
  var shades = Set<Int>()
  for _ in 0..6 {
    wait(250ms)
    shades.add(tab.color_at(stage, 560, 20).r)
  }

  shades.size
}

test "the picture flickers, except for someone who has asked for less motion" {
  set_time_limit(120s)
  tab = start_afternoon()
  expect shades_of_sky(tab) > 2
  tab.set_reduced_motion(true)
  expect shades_of_sky(tab) == 1
}

test "a second click on a card doesn't go through and tip the tower behind it" {
  set_time_limit(120s)
  tab = open_on_first_card()
  click_at(tab, wardrobe)
  click_at(tab, wardrobe)
  wait(1s)
  expect not tab.is_visible("Go on") and tab.count(css(".in_shot")) == 7
}

test "a double click on Go on doesn't flick a pebble into the water behind it" {
  set_time_limit(120s)
  tab = open_on_first_card()
  tab.double_click("Go on")
  wait(1500ms)
  expect tab.texts(css(".lookout p")) == ["He is filming you.", "Only a pebble will move him."]
}

// The picture is inert while the help is open, so this has to measure from that.
fn click_over_help(tab: BrowserTab, at: Pixel) {
  help = tab.bounding_box(css("dialog"))
  tab.point_at(css("dialog"), at.x - help.x, at.y - help.y)
  tab.pointer_down()
  tab.pointer_up()
}

test "a double click on Carry on closes the help, and flicks no pebble at the seal behind it" {
  set_time_limit(120s)
  tab = start_afternoon()
  wait(1s)
  tab.click("How to play")
  wait(500ms)
  click_over_help(tab, pixel(840, 604))
  click_at(tab, pixel(840, 604))
  wait(1500ms)
  expect not tab.is_visible("Carry on") and tab.texts(css("#seal small")) == ["buys 7.0 s"]
  expect tab.texts(css(".lookout p")) == ["He is filming you.", "Only a pebble will move him."]
}

// Every way in which something that covers the picture can go.
type Uncovering = carry_on | escape | click_outside_help | go_on | click_card | card_runs_out

// Returns as the picture comes back, with the afternoon running at 20 frames a second.
fn uncovered_by(how: Uncovering) -> BrowserTab {
  tab = open_on_first_card()
  if how is :carry_on | :escape | :click_outside_help {
    tab.click("Go on")
    wait(1s)
    tab.click("How to play")
  }

  wait(if how == :card_runs_out { 3s } else { 750ms })
  tab.set_frame_rate(20)
  wait(250ms)
  match how {
    :carry_on => tab.click("Carry on")
    :escape => tab.press("escape")
    :click_outside_help => click_over_help(tab, olaf)
    :go_on => tab.click("Go on")
    :click_card => click_at(tab, olaf)
    :card_runs_out => expect becomes_true(1s, () => not tab.is_visible("Go on"))
  }

  expect not tab.is_visible("Carry on") and not tab.is_visible("Go on")
  tab
}

// The picture has just come back, and the afternoon is running at 20 frames a second.
fn expect_half_a_second_of_grace(tab: BrowserTab, towers_gone: Int = 0) {
  for pause in [0ms, 250ms, 150ms] {
    wait(pause)
    for at in [olaf, seal, water] { click_at(tab, at) }
    tab.finger_down(stage, olaf.x, olaf.y)
    tab.finger_up()
    expect not is_move_under_way(tab, towers_gone: towers_gone)
  }

  wait(350ms)
  click_at(tab, olaf)
  wait(50ms)
  expect tower_notes(tab)[6] == "filmed!"
}

test "however the picture is uncovered, a click on it makes no move for half a second" {
  set_time_limit(120s)
  expect_half_a_second_of_grace(uncovered_by(each(Uncovering.all)))
}

test "that's so after a card in the midst of the afternoon too" {
  set_time_limit(120s)
  how = each(Dismissal.go_on, :run_out)
  tab = start_afternoon()
  make_moves(tab, [(0, :tip(:needle))])
  wait_for_card(tab)
  wait(2750ms)
  tab.set_frame_rate(20)
  wait(250ms)
  dismiss_card(tab, how)
  expect_half_a_second_of_grace(tab, towers_gone: 1)
}

test "another afternoon has its own half second, whenever the last one's picture was covered" {
  set_time_limit(300s)
  tab = start_small()
  finish_with(tab, Tower.all)
  skip_to_review(tab)
  tab.click("Another afternoon")
  tab.resize(1280, 800)
  tab.set_frame_rate(20)
  wait(250ms)
  tab.click("Go on")
  expect_half_a_second_of_grace(tab)
}

test "a drag, a button and a key all work as soon as the help closes" {
  set_time_limit(120s)
  tab = uncovered_by(each(Uncovering.carry_on, :escape, :click_outside_help))
  drag(tab, wardrobe, pixel(300, 0))
  tab.press("7")
  tab.click(css("#seal"))
  wait(100ms)
  expect tower_notes(tab)[6] == "filmed!" and tab.is_disabled(css("#seal"))
  expect not is_blue(tab.color_at(stage, wardrobe.x, wardrobe.y))
}

test "outside the towers, the picture is pure gray" {
  set_time_limit(120s)
  tab = start_afternoon()
  for x in 40..1280 by 110 {
    for y in 30..690 by 100 {
      color = tab.color_at(stage, F64(x), F64(y))
      expect (color.r == color.g and color.g == color.b) or (505 < x < 1015 and 70 < y < 400)
    }
  }
}

test "the picture shows an alarm before he turns, and then his beam on the seal" {
  set_time_limit(120s)
  tab = start_afternoon()
  unlit = tab.color_at(stage, 680, 600).r
  expect is_blue(tab.color_at(stage, 592, 349))
  tab.press("s")
  wait(1500ms)
  expect tab.color_at(stage, 592, 349).b < 20
  wait(2s)
  expect is_blue(tab.color_at(stage, 592, 349))
  expect tab.color_at(stage, 680, 600).r > unlit + 40
}
