// The audience, who nod off through the film unless a tower falls, or is only just missed.
import math { pi }
import ../rules/afternoon { Afternoon }
import ../scene/menagerie
import ../scene/pym
import ../solid/curves { arch, jitter, noise, progress }
import ../solid/mesh { Mesh, ball, drum, joined, lathe, rod }
import ../solid/place { Place, at, point }
import ../solid/sketch { Sketch }
import ./commentary { applauded, applause_after_fall, groan_time, lamented }
import ./floor_plan { eye_height, screen_distance }

// Each is from 0 to 1.
pub data Reaction { applause: F64 = 0.0, groan: F64 = 0.0, boredom: F64 = 0.0 }

pub fn reaction_at(film: Afternoon, time: Int) -> Reaction {
  if applauded(film, time) is some(sighting) {
    time_left = sighting.fall.end() + applause_after_fall - time
    return Reaction { applause: progress(F64(time_left), 0, 700) }
  }

  groan = if lamented(film, time) is some(shave) {
    progress(F64(shave.time + groan_time - time), 0, 250)
  } else {
    0.0
  }

  last_thrill = film.sightings.last_where(it => it.time <= time)?.time else 0
  Reaction { groan, boredom: (1 - groan) * progress(F64(time - last_thrill), 8000, 60000) }
}

const shoulders =
  lathe([(-7, 3), (-2.8, 3), (-1.5, 0.8)], 6, 0.2).placed(Place {}.stretched(1, 1, 0.55))

const head = ball(1.6, 0.42)

pub const arm = joined([
  rod(point(0, 0, 0), point(0, 5, 0), 0.45, 0.3),
  pym.mitten.placed(at(0, 5.3, 0).scaled(1.4)),
])

// Both hands are on the head, with the elbows out.
const clutching_arms = joined([-1.0, 1.0].flat_map(side => {
  (elbow, hand) = (point(side * 3.4, -0.4, -0.8), point(side * 1.3, 0.6, -1.6))
  [
    rod(point(side * 2.2, -2.8, -0.4), elbow, 0.45, 0.5),
    rod(elbow, hand, 0.45, 0.5),
    pym.mitten.placed(Place { origin: hand }.scaled(1.5)),
  ]
}))

const top_hat = joined([drum(0.2, 2.2, 7, 0.26), drum(2.6, 1.3, 7, 0.22).placed(at(0, 0.2, 0))])

const bonnet = joined([
  lathe([(0, 0), (0, 2.8), (0.4, 1.4), (1.3, 1.2), (1.5, 0)], 7, 0.4),
  lathe([(0, 0), (1.8, 0.6), (2.9, 0)], 4, 0.75).placed(at(0.8, 0.6, -1.4).rolled(0.6)),
])

const hats: List<Mesh> = [top_hat, bonnet, pym.hat]

const glacier = lathe([(-12, 7), (-2, 6.5), (5, 5.6), (10, 3.8), (13, 0)], 6, 0.9).roughened(0.9)

// How high the hats go, on each side of the house.
pub data Tosses { left: F64, right: F64 }

// Draws the rows that are in the window.
pub fn draw(edit sketch: Sketch, reaction: Reaction, tosses: Tosses, seconds: F64) {
  out_of_sight = sketch.camera.size.y + sketch.camera.focal_length / 30
  for row in 0..6 {
    if sketch.camera.project(seat(row, 0).origin).y > out_of_sight { break }
    draw_row(edit sketch, row, reaction, tosses, seconds)
  }
}

fn draw_row(edit sketch: Sketch, row: Int, reaction: Reaction, tosses: Tosses, seconds: F64) {
  // You take up three seats. On a narrow screen the aisle is out of sight, so you squeeze in.
  is_wide = sketch.camera.size.x > 1.3 * sketch.camera.size.y
  (your_row, your_seat, your_size) = if is_wide { (0, 5, 1.0) } else { (2, 2, 0.55) }
  if row == your_row {
    draw_glacier(edit sketch, seat(row, your_seat).scaled(your_size), reaction)
  }

  for number in -7..=7 {
    if row == your_row and (number - your_seat).abs() <= 1 { continue }
    match (row, number) {
      (0, -2) => draw_seal(edit sketch, seat(row, number), seconds)
      (0, 1) => draw_gull(edit sketch, seat(row, number), seconds)
      else => draw_patron(
        edit sketch,
        seat(row, number),
        F64(row * 20 + number),
        reaction,
        if number <= 0 { tosses.left } else { tosses.right },
        seconds,
      )
    }
  }
}

// Where someone's head is. The front row is 0, and its hats just clear the screen.
fn seat(row: Int, number: Int) -> Place {
  distance = 60 - 7 * F64(row)
  drop = distance * (23.2 + 5.2 * F64(row)) / screen_distance
  at((F64(number) + 0.5 * F64(row % 2)) * 5.8, eye_height - drop, distance)
}

fn draw_patron(
  edit sketch: Sketch,
  chair: Place,
  seed: F64,
  reaction: Reaction,
  toss_height: F64,
  seconds: F64,
) {
  beat = seconds * (1.6 + noise(seed)) + seed
  sleep = progress(reaction.boredom, 0.9 * noise(seed + 0.3), 0.9 * noise(seed + 0.3) + 0.06)
  body = chair.moved(0, reaction.applause * 1.6 * arch(beat.floor_mod(1)) - 0.6 * sleep - 3, 0)
    .rolled(0.3 * reaction.groan * (beat * 2).sin())
    .moved(0, 3, 0)
  slump = sleep * jitter(seed + 0.6).sign() * (0.7 + 0.07 * beat.sin())
  neck = body.moved(0, -1.5, 0).rolled(slump).moved(0, 1.5, 0)
  toss = progress(beat.floor_mod(8), 0, 2.6)
  hat = neck.moved(0, 1 + reaction.applause * toss_height * arch(toss), 0)
    .rolled(reaction.applause * (toss * 2 * pi).sin())

  light = 1 + 0.3 * (reaction.applause + reaction.groan)
  sketch.add(shoulders, body, light: light)
  sketch.add(head, neck, light: light)
  sketch.add(hats[(noise(seed + 0.9) * 3).to_int_clamped(0, 2)], hat, light: light)
  if reaction.groan > 0 {
    sketch.add(clutching_arms, body.moved(0, 4 * (reaction.groan - 1), 0))
  }

  if reaction.applause == 0 { return }
  for side in [-1.0, 1.0] {
    clap = side * (0.3 * (beat * 9).sin() - 0.1)
    sketch.add(arm, body.moved(side * 2.4, -2.6, 0.8).rolled(clap).scaled(reaction.applause * 1.2))
  }
}

fn draw_seal(edit sketch: Sketch, chair: Place, seconds: F64) {
  face = chair.moved(0, 1, 0).turned(1.9 + 0.4 * (seconds * 0.7).sin())
  sketch.add(shoulders, chair.moved(0, 1.4, 0).stretched(0.75, 1, 1), light: 2.4)
  sketch.add(menagerie.seal_head, face, light: 0.6)
  sketch.add(menagerie.seal_face, face)
}

fn draw_gull(edit sketch: Sketch, chair: Place, seconds: F64) {
  sketch.add(menagerie.gull_body, chair.moved(0, -2.4, 0).stretched(1.9, 2, 1), light: 0.75)
  sketch.add(
    menagerie.gull_head,
    chair.moved(0, 1.7, 0).turned(-1.7 + 0.4 * jitter(seconds.floor())),
  )
}

// You sink in your seat when they applaud.
fn draw_glacier(edit sketch: Sketch, chair: Place, reaction: Reaction) {
  body = chair.moved(0, -6 * reaction.applause, 0)
  sketch.add(glacier, body)
  sketch.add(top_hat, body.moved(-0.9, 12.4, -1.6).rolled(0.2), light: 1.6)
}
