import ./camera { pixel }
import ./mesh { block }
import ./place { at }

const facing_north = Camera {
  place: at(0, 1, 0),
  size: pixel(200, 200),
  center: pixel(100, 100),
  focal_length: 100,
}

const cube = block(2, 2, 2, 0.5)

test "a cube that's straight ahead shows one square" {
  var sketch = Sketch(facing_north)
  sketch.add(cube, at(0, 0, 11))
  expect sketch.solids.size == 1
  expect sketch.solids[0].outline.all(it => ((it - 100).abs() - 10).length() < 1e-6)
}

test "nothing shows from behind the camera, beside the picture or under water" {
  var sketch = Sketch(facing_north)
  sketch.add(cube, each(at(0, 0, -11), at(30, 0, 11), at(0, -3, 11)))
  expect sketch.solids.is_empty()
}

test "a half-sunk cube is cut off at the waterline" {
  var sketch = Sketch(facing_north)
  sketch.add(cube, at(0, -0.5, 11))
  expect sketch.solids[0].outline.map(it => it.y.round().to_int_clamped()).sorted()
    == [95, 95, 110, 110]
}

test "the nearer of two solids covers the other" {
  var sketch = Sketch(facing_north)
  sketch.add(cube, at(0, 0, 11), owner: Owner.tower(:olaf))
  sketch.add(cube, at(0, 0, 30).scaled(9), owner: Owner.lure(:seal))
  sketch.finish()
  expect [100.0, 120.0, 190.0].map(x => sketch.solid_at(pixel(x, 95))?.owner)
    == [some(Owner.tower(:olaf)), some(Owner.lure(:seal)), none]
}

// The cubes to the left and right each show a side as well as a front.
test "a tower's shapes are all of its own and no others, and only towers are tinted" {
  var sketch = Sketch(facing_north)
  sketch.add(cube, at(-4, 0, 11), owner: Owner.tower(:needle))
  sketch.add(cube, at(0, 0, 11), owner: Owner.tower(:olaf))
  sketch.add(cube, at(4, 0, 11), owner: Owner.lure(:gull))
  sketch.add(cube, at(0, 0, 5))
  expect sketch.shapes_of(:needle) == sketch.solids[..2]
  expect sketch.shapes_of(:olaf) == sketch.solids[2..3] and sketch.shapes_of(:bishop) == []
  expect sketch.solids.map(shape => shape.is_tinted()) == [true, true, true, false, false, false]
}

test "a pixel below the horizon leads back to the sea" {
  sea = facing_north.sea_at(pixel(150, 110)) else panic("it missed the sea")
  expect (sea - point(5, 0, 10)).length() < 1e-9
  expect facing_north.sea_at(pixel(150, 90)) is none
}
