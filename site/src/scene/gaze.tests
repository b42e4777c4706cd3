import math { pi }
import ../rules/compass { degree }
import ../rules/players { run_to }
import ../solid/camera { Camera, pixel }
import ../solid/place { at }

const overhead = Camera {
  place: at(0, 100, 0).tipped(pi / 2),
  size: pixel(400, 400),
  center: pixel(200, 200),
  focal_length: 100,
}

fn tones_at(afternoon: Afternoon, degrees: Int, distance: F64) -> List<F64> {
  var sketch = Sketch(overhead)
  draw(edit sketch, afternoon)
  spot = overhead.project(from_boat(radians(degrees * degree), distance))
  sketch.flats.filter(shape => shape.covers(spot)).map(shape => shape.tone)
}

fn is_marked(afternoon: Afternoon, degrees: Int, distance: F64) -> Bool {
  not tones_at(afternoon, degrees, distance).is_empty()
}

test "the beam covers just what the lens takes in, and an arrow leads where it's going" {
  var afternoon = Afternoon()
  expect [-37, -33, 33, 37].map(it => is_marked(afternoon, it, 60)) == [false, true, true, false]
  expect not is_marked(afternoon, 91, 18) and glance(afternoon) == 0

  _ = afternoon.pan(:ripple, 120 * degree, 1000, 0)
  expect is_marked(afternoon, 91, 18) and not is_marked(afternoon, -91, 18)
  run_to(edit afternoon, 500)
  expect glance(afternoon) > 1

  run_to(edit afternoon, 2000)
  expect [0, 83, 87, 153, 157].map(it => is_marked(afternoon, it, 60))
    == [false, false, true, true, false]
  expect not is_marked(afternoon, 60, 18)
}

test "the mirror has a dark beam straight behind, and its own dashes before a pan" {
  var afternoon = Afternoon(summer: :second)
  expect [148, 152, 208, 212].map(it => is_marked(afternoon, it, 60)) == [false, true, true, false]
  expect tones_at(afternoon, 181, 60) == [0] and tones_at(afternoon, 1, 60).all(tone => tone == 1)
  expect not is_marked(Afternoon(), 181, 60)

  _ = afternoon.pan(:ripple, 90 * degree, 1000, 0)
  expect [240, 270, 300].map(it => tones_at(afternoon, it, 55.5)) == [[0, 1], [], [0, 1]]
  expect tones_at(afternoon, 240, 57) == [0]

  run_to(edit afternoon, 2000)
  expect [181, 238, 242, 298, 302].map(it => is_marked(afternoon, it, 60))
    == [false, false, true, true, false]
}

test "the mirror's beam fades while it's misted, apart from its edges" {
  var afternoon = Afternoon(summer: :second)
  expect afternoon.tip(:olaf)  // His wave mists the mirror from 4,592 until 9,592 ms.
  darkness = [4591, 4592, 9591, 9592].map(time => {
    run_to(edit afternoon, time)
    var sketch = Sketch(overhead)
    draw(edit sketch, afternoon)
    sketch.flats.filter(shape => shape.tone == 0).map(shape => shape.opacity)
  })

  expect darkness == [[0.42, 0.9, 0.9], [0.105, 0.9, 0.9], [0.105, 0.9, 0.9], [0.42, 0.9, 0.9]]
}

test "while a wave spins him, the dashed lines still mark where his pan will end" {
  var afternoon = Afternoon()
  expect afternoon.tip(:olaf)  // His wave spins the boat from 4,592 to 7,192 ms.
  _ = afternoon.pan(:ripple, 120 * degree, 1000, 6400)
  run_to(edit afternoon, 5750)
  expect [85, 120, 155].map(it => is_marked(afternoon, it, 56)) == [true, false, true]

  // The head of an arrow, which is wider than its shaft, points there too.
  expect [90, 102].map(it => is_marked(afternoon, it, 21)) == [false, true]
}
