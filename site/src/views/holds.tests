// How long the projector holds on a glimpse, and what the page shows meanwhile.
import random
import test_tabs { BrowserTab, TestColor, becomes_true, css, wait }
import ../premiere/glimpse { glimpse_of }
import ../premiere/inset { inset_of }
import ../rules/afternoon { Still }
import ../rules/fjord { Lure, Summer, Tower }
import ../rules/players { Move, scripted }
import ../scene/world
import ../solid/camera { Pixel, pixel }
import ../visitor { is_blue, reach_premiere, start_small, start_summer }
import ./spectator { blue_in_mirror, blue_on_screen, captions, ovations_until_review }

with test_tabs

// Little Olaf is in the lens for the last 38 ms of his fall.
const olaf_glimpsed: List<(Int, Move)> = [(0, :lure(:seal)), (8600, :tip(:olaf))]

const pointing = "Mr. Pym points a long stick at the screen: Little Olaf"

fn is_pointing(tab: BrowserTab) -> Bool { tab.name_of(css(".hall")) == pointing }

// How many frames pass, at four a second, before he puts the stick away.
fn frames_of_hold(tab: BrowserTab) -> Int {
  winder = tab.value("Wind the film")
  for frames in 0..20 {
    if not is_pointing(tab) { return frames }
    expect captions(tab) == ["Little Olaf falls! Wild applause!"]
    expect tab.value("Wind the film") == winder
    wait(250ms)
  }

  panic("the hold didn't end")
}

fn run_to_hold(tab: BrowserTab) {
  for _ in 0..80 {
    if is_pointing(tab) { return }
    wait(250ms)
  }

  panic("the film didn't hold")
}

// Whether Little Olaf is at the screen's left edge, and whether the stick's white tip is beside
// him.
fn olaf_and_stick(tab: BrowserTab) -> (Bool, Bool) {
  (screen, hall) = (tab.bounding_box(css(".screen")), tab.bounding_box(css(".hall")))
  is_olaf_there = is_blue(tab.color_at(css(".screen"), screen.width * 0.036, screen.height * 0.66))
  is_tip_there = [0.67, 0.68, 0.69, 0.7].any(down => {
    color = tab.color_at(css(".hall"), hall.width * 0.18, screen.y + screen.height * down)
    color.a == 255 and color.r > 200
  })

  (is_olaf_there, is_tip_there)
}

test "the film holds on a glimpse while Mr. Pym points it out, and then runs on" {
  set_time_limit(300s)
  tab = start_small()
  reach_premiere(tab, olaf_glimpsed)
  expect tab.name_of(css(".hall")) == "The audience"
  run_to_hold(tab)
  wait(250ms)  // A canvas may be painted one frame after the words change.
  expect olaf_and_stick(tab) == (true, true) and tab.count(css(".ovation")) == 1
  expect frames_of_hold(tab) == 5
  wait(500ms)
  expect not olaf_and_stick(tab).1 and tab.name_of(css(".hall")) == "The audience"
  expect ovations_until_review(tab).size == 7
}

test "a pause stops a hold's clock, winding ends it, and running through it again holds again" {
  set_time_limit(300s)
  tab = start_small()
  reach_premiere(tab, olaf_glimpsed)
  run_to_hold(tab)
  held_at = tab.value("Wind the film").to_int() else panic("no number")
  wait(500ms)
  tab.click("Pause")
  wait(5s)
  tab.click("Play")
  expect frames_of_hold(tab) == 4

  // A notch of the winder is about a quarter of a second.
  tab.type("Wind the film", "{held_at - 6}")
  run_to_hold(tab)
  expect frames_of_hold(tab) == 6

  tab.type("Wind the film", "{held_at - 6}")
  run_to_hold(tab)
  tab.type("Wind the film", "{held_at + 6}")
  expect not is_pointing(tab)
  wait(250ms)
  expect tab.value("Wind the film").to_int() is some(notch) and notch > held_at + 6
}

test "the film holds on a glimpse in the mirror" {
  set_time_limit(300s)
  tab = start_summer(:second)
  reach_premiere(tab, [(0, :lure(:seal)), (4000, :lure(:gull)), (6000, :tip(:needle))])
  expect becomes_true(15s, () => tab.name_of(css(".hall")).ends_with("The Needle"))
  wait(250ms)  // A canvas may be painted one frame after the words change.
  expect blue_in_mirror(tab) >= 4 and blue_on_screen(tab) == [false, false]
}

// How many points are white on a line through "at the very edge", above the Bishop's stick.
fn white_above_stick(tab: BrowserTab) -> Int {
  List
    .filled_by(110, step => tab.color_at(css(".hall"), 35 + F64(step), 253))
    .count(color => color.a == 255 and color.r > 200)
}

// The seal leaves just the Bishop's edge in the mirror.
fn at_hold_on_bishop() -> BrowserTab {
  tab = start_summer(:second)
  reach_premiere(tab, [(0, :lure(:seal)), (4000, :tip(:bishop))])
  expect becomes_true(15s, () => tab.name_of(css(".hall")) == pointing_at_bishop)
  tab
}

const pointing_at_bishop = "Mr. Pym points a long stick at the screen: The Bishop, at the very edge"

test "the film holds on a sliver with the stick and the words, and runs on without either" {
  set_time_limit(300s)
  tab = at_hold_on_bishop()
  wait(250ms)  // A canvas may be painted one frame after the words change.
  expect white_above_stick(tab) > 20 and captions(tab) == ["The Bishop falls! Wild applause!"]
  wait(1s)
  expect tab.name_of(css(".hall")) == pointing_at_bishop
  wait(250ms)
  expect tab.name_of(css(".hall")) == "The audience"
  wait(250ms)
  expect white_above_stick(tab) == 0 and captions(tab) == ["The Bishop falls! Wild applause!"]
}

test "the help stops a hold's clock" {
  set_time_limit(300s)
  tab = at_hold_on_bishop()
  winder = tab.value("Wind the film")
  tab.click("How to play")
  wait(10s)
  tab.click("Carry on")
  wait(500ms)
  expect tab.value("Wind the film") == winder and tab.name_of(css(".hall")) == pointing_at_bishop
  wait(1500ms)
  expect tab.name_of(css(".hall")) == "The audience"
}

// A pebble at once, and then towers at these times.
data Plan { summer: Summer, lure: Lure, tips: List<(Int, Tower)> }

fn Plan.moves(self) -> List<(Int, Move)> {
  [(0, Move.lure(@lure))] + @tips.map(((time, tower)) => (time, Move.tip(tower)))
}

// The frame that's held for the plan's last tower. There's none if the plan tips one twice.
fn Plan.held_frame(self) -> Still? {
  film = scripted(@summer, @moves(), (try @tips.last()).0 + 5000).afternoon
  if film.falls.size < @tips.size { return none }
  film.still(try glimpse_of(film, try film.falls.last())?.instant)
}

// Plays it on the page, and pauses the premiere in that hold.
fn Plan.paused_in_hold(self, last: Tower) -> BrowserTab {
  tab = start_summer(@summer)
  tab.set_reduced_motion(true)
  reach_premiere(tab, @moves())
  expect becomes_true(40s, () => tab.name_of(css(".hall")).contains(last.title))
  tab.click("Pause")
  tab
}

// What's at a point of the screen. `hidden` is the held tower with something gray in front of it.
type Part = tower | hidden | other_tower | gray

// The part at each point of a grid, around the tower and well beyond it. Points that are on an edge
// are left out.
fn parts_around(tower: Tower, still: Still, screen: Pixel) -> List<(Pixel, Part)> {
  lens = world.through_lens(still, screen)
  mirror = if tower.is_in_view(still.heading) { none } else { inset_of(still, lens) }
  (picture, top_left) = (mirror?.picture else lens, mirror?.corner else pixel(0, 0))
  own = picture.shapes_of(tower)
  var low = screen, high = -screen
  for corner in own.flat_map(shape => shape.outline) {
    low = low.min(corner - 12)
    high = high.max(corner + 12)
  }

  var found = List<(Pixel, Part)>()
  for step in 0..400 {
    at = (low + (high - low) * pixel(F64(step % 20), F64(step / 20)) / 19).map(it => it.round())
    parts = List.filled_by(9, it => {
      (spot, size) = (at - 2 + pixel(F64(it % 3), F64(it / 3)) * 2.5, picture.camera.size)
      is_inside = 0 < spot.x < size.x and 0 < spot.y < size.y
      is_blue_on_top = picture.solid_at(spot)?.owner is some(:tower(_))
      match (is_inside and own.any(shape => shape.covers(spot)), is_inside and is_blue_on_top) {
        (true, true) => Part.tower
        (true, false) => :hidden
        (false, true) => :other_tower
        (false, false) => :gray
      }
    })

    on_screen = at + top_left
    is_plain = parts.all(it => it == parts[0])
    if is_plain and 0 <= on_screen.x < screen.x - 1 and 0 <= on_screen.y < screen.y - 1 {
      found.push((on_screen, parts[0]))
    }
  }

  found
}

fn colors_at(tab: BrowserTab, points: [(Pixel, Part)]) -> List<TestColor> {
  wait(500ms)  // A canvas may be painted one frame after the words change.
  points.map(((at, _)) => tab.color_at(css(".screen"), at.x, at.y))
}

// The hold tints the tower's whole shape blue, and changes nothing else. That's judged against the
// same instant just after the hold.
fn expect_shown_through(plan: Plan) {
  still = plan.held_frame() else panic("there's no hold")
  tower = still.falls.last()?.tower else panic("there's no fall")
  tab = plan.paused_in_hold(tower)
  tab.resize(1280, 800)
  box = tab.bounding_box(css(".screen"))
  points = parts_around(tower, still, pixel(box.width, box.height).map(it => it.round()))
  held = colors_at(tab, points)
  expect points.any(it => it.1 is :tower | :hidden) and points.any(it => it.1 == :gray)

  tab.click("Play")
  expect becomes_true(2s, () => tab.name_of(css(".hall")) == "The audience")
  tab.click("Pause")
  plain = colors_at(tab, points)
  for index, (_, part) in points {
    expect is_blue(held[index]) == (part != :gray)
    expect is_blue(plain[index]) == (part is :tower | :other_tower)
    expect (held[index] != plain[index]) == (part is :tower | :hidden)
  }
}

test "Little Olaf shows in blue through the wave, and through the lunch" {
  set_time_limit(300s)
  (tips, held_at) = each(
    ([(4000, Tower.organ), (7600, :bishop), (10500, :olaf)], 12376),
    ([(4000, Tower.cathedral), (8200, :needle), (10700, :olaf)], 12698),
  )
  plan = Plan { summer: :first, lure: :seal, tips }
  expect plan.held_frame()?.time == held_at
  expect_shown_through(plan)
}

// Draws afternoons until one holds on a tower that's partly hidden in the lens, or on one in the
// mirror. Any will do there, since a wave seldom hides a tower without misting the mirror.
fn drawn_plan(seed: u64, in_mirror: Bool) -> Plan {
  var dice = random.new(seed)
  loop {
    var tips = List<(Int, Tower)>(), time = 1000
    for _ in 0..2 + dice.below(2) {
      (tower, start) = (Tower.all[dice.below(7)], time + 100 * dice.below(30))
      tips.push((start, tower))
      time = start + tower.fall_time
    }

    summer = if in_mirror { Summer.second } else { Summer.all[dice.below(2)] }
    plan = Plan { summer, lure: Lure.all[dice.below(3)], tips }
    (still, tower) = (plan.held_frame() else continue, tips[tips.size - 1].1)
    if tower.is_in_view(still.heading) == in_mirror { continue }
    wanted = if in_mirror { Part.tower } else { :hidden }
    if parts_around(tower, still, pixel(686, 514)).count(it => it.1 == wanted) >= 5 { return plan }
  }
}

test "whatever is in front of a held tower, all of it shows in blue, and nothing else does" {
  set_time_limit(300s)
  expect_shown_through(drawn_plan(u64(each(0..2)), each(false, true)))
}
