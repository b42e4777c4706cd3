import ../rules/players { begun, read_next_card }
import ../rules/shoot { Shoot }
import ../solid/camera { pixel }
import ../solid/place { Point, point }
import ./orbit { Orbit }
import ./towers
import ./world

fn pointing_at(place: Point) -> Target? {
  camera = Orbit().camera(pixel(1280, 700))
  target_at(world.from_outside(Shoot(), camera), camera.project(place))
}

test "each tower, each lure and the open water can be pointed at, but not the sky" {
  for tower in Tower.all {
    expect pointing_at(towers.foot(tower).moved(0, 15, 0).origin) == Target.tower(tower)
  }

  for lure in Lure.all {
    expect pointing_at(place_of(lure.spot).moved(0, 8, 0).origin) == Target.water(lure.spot)
  }

  expect pointing_at(point(50, 0, 20)) == Target.water(Spot { east: 50, north: 20 })
  expect pointing_at(point(-60, 80, 100)) is none
}

test "wherever the player circles to, the boat is in the picture" (drags: List<(i16, i8, u8)>) {
  var orbit = Orbit()
  for drag in drags {
    orbit.follow(F64(drag.0), 5 * F64(drag.1), F64(drag.2) / 100)
  }

  size = each(pixel(1280, 700), pixel(390, 520))
  boat = orbit.camera(size).project(point(0, 6, 0))
  expect 0 < boat.x < size.x and 0 < boat.y < size.y
}

test "from any side, the near water is open water, with no lure in reach" (drag: i16) {
  var orbit = Orbit()
  orbit.follow(F64(drag), 0, 1)
  expect is_water(orbit.near_water()) and lure_near(orbit.near_water()) is none
}

test "nothing can be pointed at through the close-up, in any window and from any side" (
  drag: (u8, u8),
  window: (u8, u8),
) {
  set_time_limit(120s)
  var orbit = Orbit()
  orbit.follow(5 * F64(drag.0), F64(drag.1), 1)
  size = pixel(200 + 10 * F64(window.0), 150 + 6 * F64(window.1))
  sketch = world.from_outside(Shoot(), orbit.camera(size))
  Iris { center, radius } = Iris(sketch.camera)

  // These points spiral out from its middle to its edge.
  for step in 0..=30 {
    (angle, reach) = (F64(step) * 2.4, radius * F64(step) / 30)
    expect target_at(sketch, center + pixel(angle.cos(), angle.sin()) * reach) is none
  }
}

// The picture is this size in a window of 1280 by 800.
const desk = pixel(1280, 698)

test "the label on the bell, the seal's floe and the fat gull's head names that lure" {
  (lefts, downs, towers_gone, pointer, label) = each(
    (1, 1, 0, pixel(322, 495), "Flick at the bell"),
    (9, 1, 0, pixel(979, 456), "Flick at the seal"),
    (0, 0, 6, pixel(372, 352), "Flick at the gull"),
    (0, 0, 6, pixel(357, 348), "Flick at the gull"),
  )
  var orbit = Orbit(), shoot = begun()
  orbit.follow(25 * F64(lefts), -20 * F64(downs), 1)
  for tower in Tower.all[..towers_gone] {
    shoot.tip(tower)
    _ = read_next_card(edit shoot)
  }

  expect target_at(world.from_outside(shoot, orbit.camera(desk)), pointer)?.label() == label
}
