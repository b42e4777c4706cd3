// Everyone in the picture house: the audience, and Mr. Pym on the stage.
import ../pointing/patch { Patch }
import ../pointing/stick
import ../solid/camera { Pixel }
import ../solid/curves { arch }
import ../solid/sketch { Sketch }
import ./audience { Reaction, Tosses }
import ./floor_plan { house_camera, wings }
import ./host

// `pointed` is the part of the screen that Mr. Pym is pointing out.
pub fn sketch_house(
  size: Pixel,
  reaction: Reaction,
  seconds: F64,
  pointed: Patch? = none,
  has_mirror: Bool = false,
) -> Sketch {
  var sketch = Sketch(house_camera(size))

  // They keep their hats out of the way of what he's pointing at, and of the mirror.
  height = if pointed is none { 14.0 } else { 1.5 }
  tosses = Tosses { left: if has_mirror { 0.3 } else { height }, right: height }
  audience.draw(edit sketch, reaction, tosses, seconds)

  if pointed is some(patch) {
    stick.draw_pym_pointing(edit sketch, patch, reaction)
  } else {
    host.draw(edit sketch, -wings, reaction, reaction.applause * 0.5 * arch(seconds.floor_mod(1)))
  }

  sketch.finish()
  sketch
}
