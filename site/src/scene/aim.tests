import ../rules/afternoon { Still }
import ../rules/cameraman { Cameraman }
import ../rules/players { after_posing_with, begun }
import ../rules/shoot { Shoot }
import ../rules/turn { Turn }
import ../solid/camera { pixel }
import ../solid/place { Point, point }
import ../solid/sketch { Shape }
import ./exclamations { Exclamation }
import ./gags
import ./lures
import ./orbit { Orbit }
import ./pym
import ./towers
import ./world

fn pointing_at(place: Point) -> Target? {
  camera = Orbit().camera(pixel(1280, 700))
  target_at(world.from_outside(Shoot(), camera), camera.project(place))
}

test "each tower, each lure and the open water can be pointed at, but not the sky" {
  for tower in Tower.all {
    expect pointing_at(towers.foot(tower).moved(0, 15, 0).origin) == Target.tower(tower)
  }

  for lure in Lure.all {
    expect pointing_at(place_of(lure.spot).moved(0, 8, 0).origin) == Target.water(lure.spot)
  }

  expect pointing_at(point(50, 0, 20)) == Target.water(Spot { east: 50, north: 20 })
  expect pointing_at(point(-60, 80, 100)) is none
}

test "wherever the player circles to, the boat is in the picture" (drags: List<(i16, i8, u8)>) {
  var orbit = Orbit()
  for drag in drags {
    orbit.follow(F64(drag.0), 5 * F64(drag.1), F64(drag.2) / 100)
  }

  size = each(pixel(1280, 700), pixel(390, 520))
  boat = orbit.camera(size).project(point(0, 6, 0))
  expect 0 < boat.x < size.x and 0 < boat.y < size.y
}

test "from any side, the near water is open water, with no lure in reach" (drag: i16) {
  var orbit = Orbit()
  orbit.follow(F64(drag), 0, 1)
  expect is_water(orbit.near_water()) and lure_of(orbit.near_water()) is none
}

test "nothing can be pointed at through the close-up, in any window and from any side" (
  drag: (u8, u8),
  window: (u8, u8),
) {
  set_time_limit(120s)
  var orbit = Orbit()
  orbit.follow(5 * F64(drag.0), F64(drag.1), 1)
  size = pixel(200 + 10 * F64(window.0), 150 + 6 * F64(window.1))
  sketch = world.from_outside(Shoot(), orbit.camera(size))
  CloseUp { center, radius } = CloseUp(sketch.camera)

  // These points spiral out from its middle to its edge.
  for step in 0..=30 {
    (angle, reach) = (F64(step) * 2.4, radius * F64(step) / 30)
    expect target_at(sketch, center + pixel(angle.cos(), angle.sin()) * reach) is none
  }
}

// The picture is this size in a window of 1280 by 800.
const desk = pixel(1280, 698)

// The pointer's label, after this many presses of the left and down arrows.
fn label_at(pointer: Pixel, lefts: Int, downs: Int, shoot: Shoot) -> Text? {
  var orbit = Orbit()
  orbit.follow(25 * F64(lefts), -20 * F64(downs), 1)
  target_at(world.from_outside(shoot, orbit.camera(desk)), pointer)?.label()
}

test "the label names a tower or offers a pebble, and there's none on the sky" {
  pointers = [pixel(910, 290), pixel(640, 620), pixel(560, 20)]
  expect pointers.map(pointer => label_at(pointer, 0, 0, begun()))
    == [some("The Wardrobe"), some("Flick a pebble"), none]
}

test "a near miss of both the gull and the bell goes to the gull" {
  expect label_at(pixel(290, 476), 1, 1, begun()) == "Flick at the gull"
  expect label_at(pixel(270, 506), 1, 1, begun()) == "Flick at the bell"
}

test "the label on the bell, the seal's floe and the fat gull's head names that lure" {
  (lefts, downs, towers_gone, pointer, label) = each(
    (1, 1, 0, pixel(322, 495), "Flick at the bell"),
    (9, 1, 0, pixel(979, 456), "Flick at the seal"),
    (0, 0, 6, pixel(372, 352), "Flick at the gull"),
    (0, 0, 6, pixel(357, 348), "Flick at the gull"),
  )
  expect label_at(pointer, lefts, downs, after_posing_with(Tower.all[..towers_gone]).0) == label
}

// Each lure by itself, as the picture has it. A hat that has landed on the seal is part of it.
fn outlines_of(lure: Lure, still: Still, camera: Camera) -> List<List<Pixel>> {
  var alone = Sketch(camera)
  match lure {
    :gull => lures.draw_gull(edit alone, still, gags.courses_eaten(still))
    :bell => lures.draw_bell(edit alone, still)
    :seal => lures.draw_seal(edit alone, still)
  }

  if lure == :seal and gags.has_seal_got_hat(still) { alone.add(pym.hat, gags.hat_on_seal(still)) }
  alone.solids.map(shape => shape.outline)
}

// The paint reaches half a pixel beyond each edge, which is half of a whisker's width.
fn as_painted(shape: Shape) -> Shape {
  outline = List.filled_by(2 * shape.outline.size, step => {
    (from, to) = (shape.outline[step / 2], shape.outline[(step / 2 + 1) % shape.outline.size])
    (if step % 2 == 0 { from } else { to })
      + pixel(to.y - from.y, from.x - to.x).normalize_or_zero() * 0.5
  })

  Shape { ..shape, outline }
}

// Points at the middle of each facet of each lure and tower, and at the very rim of its paint.
// Wherever one of them is what shows, that has to be the target.
fn expect_what_shows_is_hit(shoot: Shoot, camera: Camera) {
  (sketch, close_up) = (world.from_outside(shoot, camera), CloseUp(camera))
  still = shoot.afternoon.still(shoot.afternoon.now)
  parts = Lure.all.map(lure => outlines_of(lure, still, camera))
  shown = sketch.solids.map(shape => {
    lure = Lure.all.first_where(it => parts[Int(it)].has(shape.outline))
    tower = if shape.owner is some(:tower(it)) { some(Target.tower(it)) } else { none }
    (as_painted(shape), if lure is some(it) { some(Target.water(it.spot)) } else { tower })
  })

  for (shape, owner) in shown {
    if owner is none { continue }
    var middle = pixel(0, 0)
    for corner in shape.outline { middle += corner / F64(shape.outline.size) }
    rim = shape.outline[0].mix(shape.outline[1], 0.5)
    for pointer in [middle, rim + (middle - rim).normalize_or_zero() * 0.1] {
      on_top = shown.last_where(it => it.0.covers(pointer))?.1 else continue
      if not close_up.covers(pointer) { expect target_at(sketch, pointer) == on_top }
    }
  }
}

// The towers fall one after another, and a pebble sets out for a lure as the last is tipped.
fn after_falls(count: Int, lure: Lure, milliseconds: Int) -> Shoot {
  var shoot = begun()
  for number, tower in Tower.all[..count] {
    if number > 0 { shoot.advance(Tower.all[number - 1].fall_time) }
    shoot.tip(tower)
  }

  shoot.flick(lure.spot)
  shoot.advance(milliseconds)
  shoot
}

test "a lure or a tower is the target wherever it shows, from any view and in any pose" (
  view: (u8, u8, u8),
  is_phone: Bool,
  falls: u8,
  lure: Lure,
  pause: u8,
) {
  set_time_limit(120s)
  var orbit = Orbit()
  orbit.follow(25 * F64(view.0), F64(view.1) - 20, 0.7 + F64(view.2) / 255)
  camera = orbit.camera(if is_phone { pixel(320, 352) } else { desk })
  expect_what_shows_is_hit(after_falls(falls % 8, lure, 35 * Int(pause)), camera)
}

test "that's so all the way round, with the gull at its fattest and the seal in his hat" {
  set_time_limit(120s)
  var orbit = Orbit()
  orbit.follow(25 * F64(each(0..42)), -20, 1)
  expect_what_shows_is_hit(after_falls(7, :gull, 7000), orbit.camera(desk))
}

test "a near miss of a lure still counts, up to nine meters from its middle" (lure: Lure) {
  middle = place_of(lure.spot).moved(0, 7, 0)
  right = Orbit().camera(desk).place.right
  outward = if lure == :bell { right } else { right * F64(lure.spot.east.sign()) }
  expect pointing_at(middle.origin + outward * 8.9) == Target.water(lure.spot)
  expect pointing_at(middle.origin + outward * 9.1) != Target.water(lure.spot)
}

// What a flick at this spot is called, and then what he, the words and the lure make of it.
fn outcome_of(
  spot: Spot,
  lure: Lure,
) -> (Text, Cameraman, List<Turn>, List<Exclamation>, List<List<Pixel>>) {
  var shoot = begun()
  shoot.flick(spot)
  shoot.advance(1200)
  pose = outlines_of(lure, shoot.afternoon.still(1200), Orbit().camera(desk))
  (
    Target.water(spot).label(),
    shoot.cameraman,
    shoot.afternoon.turns,
    exclamations.all(shoot),
    pose,
  )
}

test "all the water on a lure's bearing counts in every way as that lure, and no other water does" {
  set_time_limit(120s)
  lure = each(Lure.all)
  (at_lure, bearing) = (outcome_of(lure.spot, lure), lure.spot.bearing())
  for east in -84..=84 {
    for north in -275..=91 {
      spot = Spot { east, north }
      if spot.bearing() == bearing {
        expect outcome_of(spot, lure) == at_lure
      } else if spot.distance_to(lure.spot) > 14 {
        expect Target.water(spot).label() != at_lure.0
      }
    }
  }
}
