// The audience, who nod off through the film unless a tower falls, or is only just missed.
import math { pi }
import ../rules/afternoon { Afternoon }
import ../scene/boatman { Mood }
import ../scene/iris { buttons_height }
import ../scene/menagerie
import ../scene/pym
import ../solid/camera { Camera, Pixel, pixel }
import ../solid/curves { arch, jitter, noise, progress }
import ../solid/mesh { Mesh, ball, drum, joined, lathe, rod }
import ../solid/place { Place, Point, at, point }
import ../solid/sketch { Sketch }
import ./commentary { applauded, applause_after_fall, groan_time, lamented }
import ./stick { Patch }

// Each is from 0 to 1.
pub data Reaction { applause: F64 = 0.0, groan: F64 = 0.0, boredom: F64 = 0.0 }

pub fn reaction(film: Afternoon, time: Int) -> Reaction {
  if applauded(film, time) is some(sighting) {
    time_left = sighting.fall.end() + applause_after_fall - time
    return Reaction { applause: progress(F64(time_left), 0, 700) }
  }

  groan = if lamented(film, time) is some(shave) {
    progress(F64(shave.time + groan_time - time), 0, 250)
  } else {
    0.0
  }

  last_thrill = film.sightings.last_where(it => it.time <= time)?.time else 0
  Reaction { groan, boredom: (1 - groan) * progress(F64(time - last_thrill), 8000, 60000) }
}

const screen_distance = 70.0
const screen_width = 48.0
const eye_height = 60.0

// Mr. Pym stands this far from you, and usually this far to the left.
const stage_distance = 66.0
const wings = 30.0

// His stick stops this far short of what it points at.
const stick_gap = 0.7

const shoulders =
  lathe([(-7, 3), (-2.8, 3), (-1.5, 0.8)], 6, 0.2).placed(Place {}.stretched(1, 1, 0.55))

const head = ball(1.6, 0.42)

const arm = joined([
  rod(point(0, 0, 0), point(0, 5, 0), 0.45, 0.3),
  pym.mitten.placed(at(0, 5.3, 0).scaled(1.4)),
])

// Both hands are on the head, with the elbows out.
const clutching_arms = joined([-1.0, 1.0].flat_map(side => {
  (elbow, hand) = (point(side * 3.4, -0.4, -0.8), point(side * 1.3, 0.6, -1.6))
  [
    rod(point(side * 2.2, -2.8, -0.4), elbow, 0.45, 0.5),
    rod(elbow, hand, 0.45, 0.5),
    pym.mitten.placed(Place { origin: hand }.scaled(1.5)),
  ]
}))

const top_hat = joined([drum(0.2, 2.2, 7, 0.26), drum(2.6, 1.3, 7, 0.22).placed(at(0, 0.2, 0))])

const bonnet = joined([
  lathe([(0, 0), (0, 2.8), (0.4, 1.4), (1.3, 1.2), (1.5, 0)], 7, 0.4),
  lathe([(0, 0), (1.8, 0.6), (2.9, 0)], 4, 0.75).placed(at(0.8, 0.6, -1.4).rolled(0.6)),
])

const hats: List<Mesh> = [top_hat, bonnet, pym.hat]

const glacier = lathe([(-12, 7), (-2, 6.5), (5, 5.6), (10, 3.8), (13, 0)], 6, 0.9).roughened(0.9)

// This matches where style.css puts the screen.
pub fn screen_size(hall: Pixel) -> Pixel { pixel(1, 0.75) * min(hall.x * 0.92, hall.y * 0.98) }

// It looks straight at the middle of the screen.
fn house_camera(size: Pixel) -> Camera {
  focal_length = screen_size(size).x * screen_distance / screen_width
  Camera { place: at(0, eye_height, 0), size, center: size * pixel(0.5, 0.4), focal_length }
}

// `pointed` is the part of the screen that Mr. Pym is pointing out.
pub fn sketch_house(
  size: Pixel,
  mood: Reaction,
  seconds: F64,
  pointed: Patch? = none,
  has_mirror: Bool = false,
) -> Sketch {
  var sketch = Sketch(house_camera(size))

  // They keep their hats out of the way of what he's pointing at, and of the mirror.
  height = if pointed is none { 14.0 } else { 1.5 }
  tosses = Tosses { left: if has_mirror { 0.3 } else { height }, right: height }
  for row in 0..6 {
    if sketch.camera.project(seat(row, 0).origin).y > size.y + sketch.camera.focal_length / 30 {
      break
    }

    draw_row(edit sketch, row, mood, tosses, seconds)
  }

  if pointed is some(patch) {
    draw_pym_pointing(edit sketch, patch, mood)
  } else {
    draw_pym(edit sketch, -wings, mood, mood.applause * 0.5 * arch(seconds.floor_mod(1)))
  }

  sketch.finish()
  sketch
}

// How high the hats go, on each side of the house.
data Tosses { left: F64, right: F64 }

fn draw_row(edit sketch: Sketch, row: Int, mood: Reaction, tosses: Tosses, seconds: F64) {
  // You take up three seats. On a narrow screen the aisle is out of sight, so you squeeze in.
  is_wide = sketch.camera.size.x > 1.3 * sketch.camera.size.y
  (your_row, your_seat, your_size) = if is_wide { (0, 5, 1.0) } else { (2, 2, 0.55) }
  if row == your_row {
    draw_glacier(edit sketch, seat(row, your_seat).scaled(your_size), mood)
  }

  for number in -7..=7 {
    if row == your_row and (number - your_seat).abs() <= 1 { continue }
    match (row, number) {
      (0, -2) => draw_seal(edit sketch, seat(row, number), seconds)
      (0, 1) => draw_gull(edit sketch, seat(row, number), seconds)
      else => draw_patron(
        edit sketch,
        seat(row, number),
        F64(row * 20 + number),
        mood,
        if number <= 0 { tosses.left } else { tosses.right },
        seconds,
      )
    }
  }
}

// Where someone's head is. The front row is 0, and its hats just clear the screen.
fn seat(row: Int, number: Int) -> Place {
  distance = 60 - 7 * F64(row)
  drop = distance * (23.2 + 5.2 * F64(row)) / screen_distance
  at((F64(number) + 0.5 * F64(row % 2)) * 5.8, eye_height - drop, distance)
}

fn draw_patron(
  edit sketch: Sketch,
  chair: Place,
  seed: F64,
  mood: Reaction,
  toss_height: F64,
  seconds: F64,
) {
  beat = seconds * (1.6 + noise(seed)) + seed
  sleep = progress(mood.boredom, 0.9 * noise(seed + 0.3), 0.9 * noise(seed + 0.3) + 0.06)
  body = chair.moved(0, mood.applause * 1.6 * arch(beat.floor_mod(1)) - 0.6 * sleep - 3, 0)
    .rolled(0.3 * mood.groan * (beat * 2).sin())
    .moved(0, 3, 0)
  slump = sleep * jitter(seed + 0.6).sign() * (0.7 + 0.07 * beat.sin())
  neck = body.moved(0, -1.5, 0).rolled(slump).moved(0, 1.5, 0)
  toss = progress(beat.floor_mod(8), 0, 2.6)
  hat = neck.moved(0, 1 + mood.applause * toss_height * arch(toss), 0)
    .rolled(mood.applause * (toss * 2 * pi).sin())

  light = 1 + 0.3 * (mood.applause + mood.groan)
  sketch.add(shoulders, body, light: light)
  sketch.add(head, neck, light: light)
  sketch.add(hats[(noise(seed + 0.9) * 3).to_int_clamped(0, 2)], hat, light: light)
  if mood.groan > 0 {
    sketch.add(clutching_arms, body.moved(0, 4 * (mood.groan - 1), 0))
  }

  if mood.applause == 0 { return }
  for side in [-1.0, 1.0] {
    clap = side * (0.3 * (beat * 9).sin() - 0.1)
    sketch.add(arm, body.moved(side * 2.4, -2.6, 0.8).rolled(clap).scaled(mood.applause * 1.2))
  }
}

fn draw_seal(edit sketch: Sketch, chair: Place, seconds: F64) {
  face = chair.moved(0, 1, 0).turned(1.9 + 0.4 * (seconds * 0.7).sin())
  sketch.add(shoulders, chair.moved(0, 1.4, 0).stretched(0.75, 1, 1), light: 2.4)
  sketch.add(menagerie.seal_head, face, light: 0.6)
  sketch.add(menagerie.seal_face, face)
}

fn draw_gull(edit sketch: Sketch, chair: Place, seconds: F64) {
  sketch.add(menagerie.gull_body, chair.moved(0, -2.4, 0).stretched(1.9, 2, 1), light: 0.75)
  sketch.add(
    menagerie.gull_head,
    chair.moved(0, 1.7, 0).turned(-1.7 + 0.4 * jitter(seconds.floor())),
  )
}

// You sink in your seat when they applaud.
fn draw_glacier(edit sketch: Sketch, chair: Place, mood: Reaction) {
  body = chair.moved(0, -6 * mood.applause, 0)
  sketch.add(glacier, body)
  sketch.add(top_hat, body.moved(-0.9, 12.4, -1.6).rolled(0.2), light: 1.6)
}

// He faces the audience, and a little toward the middle.
fn on_stage(across: F64) -> Place {
  at(across, eye_height - 21, stage_distance).turned(-2.4 * across.sign()).scaled(1.35)
}

// He stands by the screen, and either bows or wilts.
fn draw_pym(edit sketch: Sketch, across: F64, mood: Reaction, bow: F64) {
  (feet, outward) = (on_stage(across).tipped(bow), -across.sign())
  face =
    feet.moved(0, pym.neck_height, 0).tipped(0.45 * mood.boredom + 0.7 * mood.groan).scaled(1.25)
  wave = outward * (2.8 - 2.2 * mood.applause)
  sketch.add(pym.body, feet, light: 1.5)
  sketch.add(arm, feet.moved(outward * 1.3, 7, 0).rolled(wave).scaled(0.7))
  boatman.draw_face(edit sketch, face, Mood {})
  sketch.add(pym.hat, face.moved(0, 1.4 + 4 * bow, -0.2).tipped(-0.18), light: 1.8)
}

// Where he stands to point, where his hand is, and the spot that he points at.
data Stance { side: F64, across: F64, hand: Point, goal: Point }

// He takes the side that's away from the tower, as far out as the window will show him.
fn stance_for(patch: Patch, camera: Camera) -> Stance {
  meters_a_pixel = stage_distance / camera.focal_length
  side = if patch.foot.x < 0 { 1.0 } else { -1.0 }
  across = side * min(wings, camera.size.x / 2 * meters_a_pixel - 6)
  hand = point(across - side * 5.5, eye_height - 11, stage_distance)
  spot = patch.nearest_to(camera.project(hand) - camera.center) * meters_a_pixel
  Stance { side, across, hand, goal: point(spot.x, eye_height - spot.y, stage_distance) }
}

fn draw_pym_pointing(edit sketch: Sketch, patch: Patch, mood: Reaction) {
  Stance { side, across, hand, goal } = stance_for(patch, sketch.camera)
  draw_pym(edit sketch, across, mood, 0)
  sketch.add(rod(on_stage(across).locate(point(side * 1.3, 7, 0)), hand, 0.45, 0.3), Place {})
  sketch.add(pym.mitten, Place { origin: hand }.scaled(1.6))
  draw_stick(edit sketch, goal + (hand - goal).normalize_or_zero() * stick_gap, hand)
}

// It's striped, so that it shows against both the screen and the dark.
fn draw_stick(edit sketch: Sketch, tip: Point, grip: Point) {
  for stripe in 0..9 {
    (from, to) = (tip.mix(grip, F64(stripe) / 9), tip.mix(grip, F64(stripe + 1) / 9))
    sketch.add(rod(from, to, 0.3, if stripe % 2 == 0 { 1.4 } else { 0.15 }), Place {})
  }
}

// A box in the hall, with room for two lines of sixteen letters.
pub data Placard { center: Pixel, half_size: Pixel, letter_height: F64 }

// All of it is on his side of the tower. It's just above the tip of his stick, unless that would be
// up among the buttons or out of the window.
pub fn placard_for(patch: Patch, size: Pixel) -> Placard {
  camera = house_camera(size)
  Stance { side, goal, .. } = stance_for(patch, camera)
  letter_height = max(screen_size(size).x / 30, 15.0)
  half_size = pixel(4.3, 1.2) * letter_height
  corner = pixel(camera.center.x + patch.edge(side), camera.project(goal).y)
  above = corner + pixel(side, -1) * (half_size + 0.3 * letter_height)
  center = pixel(above.x, max(above.y, buttons_height + half_size.y))
  Placard { center, half_size, letter_height }
}
