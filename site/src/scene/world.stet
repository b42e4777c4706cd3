// The whole fjord at one instant. The player's view and the cameraman's both come from here.
import ../rules/afternoon { Still }
import ../rules/fjord { Tower }
import ../solid/camera { Camera }
import ../solid/curves { in_seconds }
import ../solid/sketch { Sketch }
import ./land
import ./towers

pub fn from_outside(still: Still, camera: Camera, lit: Tower?) -> Sketch {
  var sketch = Sketch(camera)
  draw_fjord(edit sketch, still, lit)
  sketch.finish()
  sketch
}

fn draw_fjord(edit sketch: Sketch, still: Still, lit: Tower?) {
  land.draw(edit sketch, in_seconds(still.time))
  towers.draw(edit sketch, still, lit)
}
