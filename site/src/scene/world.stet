// The whole fjord at one instant. The player's view and the cameraman's both come from here.
import ../rules/afternoon { Still }
import ../rules/fjord { Tower }
import ../rules/shoot { Shoot }
import ../solid/camera { Camera }
import ../solid/curves { in_seconds }
import ../solid/sketch { Sketch }
import ./boatman { Mood }
import ./gaze
import ./land
import ./towers

// `lit` is the tower that the pointer is on.
pub fn from_outside(shoot: Shoot, camera: Camera, lit: Tower? = none) -> Sketch {
  still = shoot.afternoon.still(shoot.afternoon.now)
  var sketch = Sketch(camera)
  draw_fjord(edit sketch, still, lit)
  gaze.draw(edit sketch, shoot.afternoon)
  boatman.draw(edit sketch, still, mood_in(shoot))
  sketch.finish()
  sketch
}

fn mood_in(shoot: Shoot) -> Mood {
  Mood { suspicion: shoot.cameraman.suspicion, glance: gaze.glance(shoot.afternoon) }
}

fn draw_fjord(edit sketch: Sketch, still: Still, lit: Tower?) {
  land.draw(edit sketch, in_seconds(still.time))
  towers.draw(edit sketch, still, lit)
}
