// Mr. Pym points a tower out with a long stick, which reaches it without covering it.
import ../premiere/audience { Reaction }
import ../premiere/floor_plan { eye_height, stage_distance, wings }
import ../premiere/host { on_stage }
import ../scene/pym
import ../solid/camera { Camera }
import ../solid/mesh { rod }
import ../solid/place { Place, Point, point }
import ../solid/sketch { Sketch }
import ./patch { Patch }

// His stick stops this far short of what it points at.
const stick_gap = 0.7

// Where he stands to point, where his hand is, and the spot that he points at.
pub data Stance { side: F64, across: F64, hand: Point, goal: Point }

// He takes the side that's away from the tower, as far out as the window will show him.
pub fn stance_for(patch: Patch, camera: Camera) -> Stance {
  meters_a_pixel = stage_distance / camera.focal_length
  side = if patch.foot.x < 0 { 1.0 } else { -1.0 }
  across = side * min(wings, camera.size.x / 2 * meters_a_pixel - 6)
  hand = point(across - side * 5.5, eye_height - 11, stage_distance)
  spot = patch.nearest_to(camera.project(hand) - camera.center) * meters_a_pixel
  Stance { side, across, hand, goal: point(spot.x, eye_height - spot.y, stage_distance) }
}

pub fn draw_pym_pointing(edit sketch: Sketch, patch: Patch, reaction: Reaction) {
  Stance { side, across, hand, goal } = stance_for(patch, sketch.camera)
  host.draw(edit sketch, across, reaction, 0)
  sketch.add(rod(on_stage(across).locate(point(side * 1.3, 7, 0)), hand, 0.45, 0.3), Place {})
  sketch.add(pym.mitten, Place { origin: hand }.scaled(1.6))
  draw_stick(edit sketch, goal + (hand - goal).normalize_or_zero() * stick_gap, hand)
}

// It's striped, so that it shows against both the screen and the dark.
fn draw_stick(edit sketch: Sketch, tip: Point, grip: Point) {
  for stripe in 0..9 {
    (from, to) = (tip.mix(grip, F64(stripe) / 9), tip.mix(grip, F64(stripe + 1) / 9))
    sketch.add(rod(from, to, 0.3, if stripe % 2 == 0 { 1.4 } else { 0.15 }), Place {})
  }
}
