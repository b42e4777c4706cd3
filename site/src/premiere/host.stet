// Mr. Pym, on the stage at his premiere.
import ../scene/boatman { Mood }
import ../scene/pym
import ../solid/place { Place, at }
import ../solid/sketch { Sketch }
import ./audience { Reaction, arm }
import ./floor_plan { eye_height, stage_distance }

// He faces the audience, and a little toward the middle.
pub fn on_stage(across: F64) -> Place {
  at(across, eye_height - 21, stage_distance).turned(-2.4 * across.sign()).scaled(1.35)
}

// He stands by the screen, and either bows or wilts.
pub fn draw(edit sketch: Sketch, across: F64, reaction: Reaction, bow: F64) {
  (feet, outward) = (on_stage(across).tipped(bow), -across.sign())
  face = feet.moved(0, pym.neck_height, 0)
    .tipped(0.45 * reaction.boredom + 0.7 * reaction.groan)
    .scaled(1.25)
  wave = outward * (2.8 - 2.2 * reaction.applause)
  sketch.add(pym.body, feet, light: 1.5)
  sketch.add(arm, feet.moved(outward * 1.3, 7, 0).rolled(wave).scaled(0.7))
  boatman.draw_face(edit sketch, face, Mood {})
  sketch.add(pym.hat, face.moved(0, 1.4 + 4 * bow, -0.2).tipped(-0.18), light: 1.8)
}
