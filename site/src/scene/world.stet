// The whole fjord at one instant. The player's view and the cameraman's both come from here.
import math { pi }
import ../rules/afternoon { Still }
import ../rules/fjord { Tower, half_view, mirror_half_view }
import ../rules/shoot { Shoot }
import ../solid/camera { Camera, Pixel, pixel }
import ../solid/place { at }
import ../solid/curves { in_seconds }
import ../solid/sketch { Sketch }
import ./boatman { Mood }
import ./gaze
import ./land
import ./pym
import ./spray
import ./survey { radians }
import ./towers
import ./gags
import ./lures
import ./water

// `lit` is the tower that the pointer is on.
pub fn from_outside(shoot: Shoot, camera: Camera, lit: Tower? = none) -> Sketch {
  still = shoot.afternoon.still(shoot.afternoon.now)
  var sketch = Sketch(camera)
  draw_fjord(edit sketch, still, lit)
  gaze.draw(edit sketch, shoot.afternoon)
  boatman.draw(edit sketch, still, mood_in(shoot))
  sketch.finish()
  sketch
}

// What his camera saw. The lens is shifted up rather than tilted, to take in the spires, so the
// picture's sides are exactly the edges of the beam that the player was shown.
pub fn through_lens(still: Still, size: Pixel) -> Sketch { from_tripod(still, size, 0, half_view) }

// What his shaving mirror faced, reversed as he saw it, unless it was misted.
pub fn in_mirror(still: Still, size: Pixel) -> Sketch {
  // Nothing of the fjord shows through the mist.
  claim if still.is_misted() { draw_fjord never called }
  claim if not still.is_misted() { spray.fogged_glass never called }

  if still.is_misted() { return spray.fogged_glass(size, in_seconds(still.time)) }
  var sketch = from_tripod(still, size, pi, mirror_half_view)
  sketch.reflect()
  sketch
}

fn from_tripod(still: Still, size: Pixel, turn: F64, half_angle: Int) -> Sketch {
  var sketch = Sketch(Camera {
    place: boatman.tripod(still).moved(0, pym.lens_height, 0).turned(turn),
    size,
    center: pixel(size.x / 2, size.y * 0.58),
    focal_length: size.x / 2 / radians(half_angle).tan(),
  })

  draw_fjord(edit sketch, still, none)
  sketch.add(pym.boat, boatman.deck(still))
  sketch.finish()
  sketch
}

// Just the boat, from the glacier's side, in a square picture.
pub fn close_up(shoot: Shoot, width: F64) -> Sketch {
  still = shoot.afternoon.still(shoot.afternoon.now)
  size = pixel(width, width)
  place = at(-0.8, 10.8 + 0.7 * boatman.deck(still).origin.y, 0)
    .turned(pi - 0.42)
    .tipped(0.12)
    .moved(0, 0, -40)
  var sketch = Sketch(Camera { place, size, center: size / 2, focal_length: width * 2.45 })
  boatman.draw(edit sketch, still, mood_in(shoot))
  gags.draw_hats(edit sketch, still)
  gags.draw_lunch(edit sketch, still)
  sketch.finish()
  sketch
}

fn mood_in(shoot: Shoot) -> Mood {
  Mood { suspicion: shoot.cameraman.suspicion, glance: gaze.glance(shoot.afternoon) }
}

fn draw_fjord(edit sketch: Sketch, still: Still, lit: Tower?) {
  land.draw(edit sketch, in_seconds(still.time))
  towers.draw(edit sketch, still, lit)
  water.draw(edit sketch, still)
  lures.draw_seal(edit sketch, still)
  lures.draw_bell(edit sketch, still)
  lures.draw_gull(edit sketch, still, gags.courses_eaten(still))
  gags.draw_hats(edit sketch, still)
  gags.draw_lunch(edit sketch, still)
}
