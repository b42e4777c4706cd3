import ../rules/shoot { Shoot }
import ./orbit { Orbit }
import ./world

// The view after this many presses of the left arrow.
fn circled(presses: Int, size: Pixel) -> Camera {
  var orbit = Orbit()
  orbit.follow(25 * F64(presses), 0, 1)
  orbit.camera(size)
}

fn hides_a_tower(camera: Camera) -> Bool {
  close_up = CloseUp(camera)
  world.from_outside(Shoot(), camera).solids
    .any(shape => shape.is_tinted() and shape.outline.any(corner => close_up.covers(corner)))
}

// This is the picture in a window of 1280 by 800.
const desk = pixel(1280, 698)

test "on a desk, the close-up hides no tower however far round the arrows take the view" {
  set_time_limit(120s)
  var hiding = List<Int>()
  for presses in -21..=21 {
    if hides_a_tower(circled(presses, desk)) { hiding.push(presses) }
  }

  expect hiding == []
}

test "it starts on the left in any window, and ten presses of the left arrow send it right" {
  for size in [desk, pixel(320, 352), pixel(390, 450), pixel(568, 170), pixel(800, 900)] {
    expect CloseUp(circled(0, size)).center.x < size.x / 2
  }

  expect CloseUp(circled(10, desk)).center.x > desk.x / 2
}
