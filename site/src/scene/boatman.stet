// Poses the boat, and Mr. Pym in it.
import ../rules/afternoon { Still }
import ../solid/curves { in_seconds }
import ../solid/mesh { rod }
import ../solid/place { Place, Point, at, point }
import ../solid/sketch { Sketch }
import ./pym
import ./spray
import ./survey { radians }
import ./water { afloat }
import ../rules/compass { boat }
import ../rules/fall { hits }

// At rest, the boat lies nearly side on to the glacier.
const broadside = 1.0

// His hand goes twice round the mirror in half a second. This is in radians a second.
const rubbing_speed = 25.0

// What shows on his face. `glance` is how far his head has turned ahead of his camera, in radians.
pub data Mood { suspicion: Int = 0, glance: F64 = 0.0 }

pub fn deck(still: Still) -> Place {
  afloat(boat, hits(still.falls, boat, still.time)).turned(broadside + radians(still.boat_heading))
}

// However the boat rocks, he keeps his camera level.
pub fn tripod(still: Still) -> Place {
  at(0, deck(still).origin.y, 0).turned(radians(still.heading))
}

fn feet(still: Still) -> Place { tripod(still).moved(pym.feet.x, pym.feet.y, pym.feet.z) }

fn head(still: Still) -> Place { feet(still).moved(0, pym.neck_height, 0).scaled(1.25) }

// Where his hat belongs.
pub fn crown(still: Still) -> Place { head(still).moved(0, 1.35, -0.2).tipped(-0.18) }

pub fn draw(edit sketch: Sketch, still: Still, mood: Mood) {
  sketch.add(pym.boat, deck(still))
  sketch.add(pym.movie_camera, tripod(still))
  if still.summer.has_mirror { draw_mirror(edit sketch, still) }
  sketch.add(pym.body, feet(still))
  draw_face(edit sketch, head(still).turned(mood.glance), mood)
  if still.is_being_rubbed() {
    draw_rubbing_arm(edit sketch, tripod(still), in_seconds(still.mist_left) * rubbing_speed)
  } else {
    draw_cranking_arm(edit sketch, tripod(still), in_seconds(still.time) * 11)
  }
}

fn draw_mirror(edit sketch: Sketch, still: Still) {
  sketch.add(pym.mirror_bracket, tripod(still))
  if still.is_misted() {
    sketch.add(pym.misted_mirror, tripod(still))
    spray.draw_drips(edit sketch, tripod(still), in_seconds(still.time))
  } else {
    sketch.add(pym.shining_mirror, tripod(still))
  }
}

// The more he suspects, the narrower his eyes and the steeper his brows.
pub fn draw_face(edit sketch: Sketch, place: Place, mood: Mood) {
  doubt = F64(mood.suspicion) / 6
  sketch.add(pym.head, place, light: 1.08)
  for side in [-1.0, 1.0] {
    socket = place.moved(side * 0.65, 0.3, 1.6)
    sketch.add(pym.eye, socket.stretched(1 + 0.4 * doubt, 1.2 - 0.8 * doubt, 1))
    sketch.add(
      pym.brow,
      socket.moved(0, 0.62 - 0.3 * doubt, 0.1).rolled(side * (0.25 - 0.8 * doubt)),
    )
  }
}

fn draw_cranking_arm(edit sketch: Sketch, place: Place, angle: F64) {
  draw_arm(edit sketch, place, pym.crank + point(0.5, 0.9 * angle.cos(), 0.9 * angle.sin()))
}

// The handkerchief flaps out beyond the rim, so that it shows from behind the mirror too.
fn draw_rubbing_arm(edit sketch: Sketch, place: Place, angle: F64) {
  hand = pym.mirror_center + point(0.5 + 0.6 * angle.cos(), 0.6 * angle.sin(), -1.2)
  draw_arm(edit sketch, place, hand)
  sketch.add(pym.handkerchief, place.moved(hand.x, hand.y, hand.z).rolled(0.3 + 0.3 * angle.cos()))
}

fn draw_arm(edit sketch: Sketch, place: Place, hand: Point) {
  shoulder = pym.feet + point(1.3, 7, 0)
  elbow = shoulder.mix(hand, 0.5) + point(1.3, -0.9, -0.8)
  sketch.add(rod(shoulder, elbow, 0.42, 0.17), place)
  sketch.add(rod(elbow, hand, 0.4, 0.17), place)
  sketch.add(pym.mitten, place.moved(hand.x, hand.y, hand.z))
}
