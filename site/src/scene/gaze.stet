// Marks on the water that show where he's looking, and where he's about to.
import math { pi }
import ../rules/afternoon { Afternoon }
import ../rules/fjord { half_view, mirror_half_view }
import ../rules/turn { Turn, heading, notice }
import ../solid/curves { mix, progress }
import ../solid/place { Point }
import ../solid/sketch { Sketch }
import ./survey { from_boat, radians }

const spread = radians(half_view)
const mirror_spread = radians(mirror_half_view)
const beam_length = 112.0

pub fn draw(edit sketch: Sketch, afternoon: Afternoon) {
  now = afternoon.now
  facing = radians(heading(afternoon.turns, now))
  draw_beam(edit sketch, facing)
  if afternoon.summer.has_mirror {
    draw_mirror_beam(edit sketch, facing + pi, if afternoon.is_misted() { 0.25 } else { 1.0 })
  }

  for turn in afternoon.signals() {
    still_to_go = radians(turn.sweep - turn.swept(now))
    if turn.cause == :spin {
      draw_arrow(edit sketch, facing, facing + still_to_go, readiness(turn, now))
    } else {
      goal = radians(afternoon.goal(turn))
      draw_arrow(edit sketch, goal - still_to_go, goal, readiness(turn, now))
      draw_dashed_edges(edit sketch, goal)
      if afternoon.summer.has_mirror { draw_mirror_dashes(edit sketch, goal + pi) }
    }
  }
}

// His head gives him away too, by turning before his camera does. This is by how much.
pub fn glance(afternoon: Afternoon) -> F64 {
  turn = afternoon.signals().first_where(it => it.cause != :spin) else return 0
  still_to_go = radians(turn.sweep - turn.swept(afternoon.now)).clamp(-1.2, 1.2)
  still_to_go * progress(readiness(turn, afternoon.now), 0, 0.25)
}

// Goes from 0 as a turn is first signaled to 1 as it starts.
pub fn readiness(turn: Turn, now: Int) -> F64 {
  progress(F64(now), F64(turn.start - notice), F64(turn.start))
}

fn draw_beam(edit sketch: Sketch, facing: F64) {
  for length in [45.0, 78.0, beam_length] {
    rim = List.filled_by(9, step => from_boat(facing + spread * (F64(step) / 4 - 1), length))
    sketch.add_flat(rim + [from_boat(0, 0)], 1, if length == beam_length { 0.3 } else { 0.12 })
  }

  for edge in [facing - spread, facing + spread] {
    sketch.add_flat(stripe(edge, 3, beam_length), 1, 0.9)
  }
}

fn draw_dashed_edges(edit sketch: Sketch, facing: F64) {
  for edge in [facing - spread, facing + spread] {
    for from in 22..100 by 8 {
      sketch.add_flat(stripe(edge, F64(from), F64(from + 4)), 1, 0.75)
    }
  }
}

// The lens's beam is pale, so this one is dark, with bright ribs across it. Its edges never fade,
// since the player has to know what it will take in once the mist has gone.
fn draw_mirror_beam(edit sketch: Sketch, facing: F64, strength: F64) {
  bearings = List.filled_by(9, step => facing + mirror_spread * (F64(step) / 4 - 1))
  sketch.add_flat(
    bearings.map(it => from_boat(it, beam_length)) + [from_boat(0, 0)],
    0,
    0.42 * strength,
  )
  for rib in 1..=10 {
    (near, far) = (beam_length * F64(rib) / 10 - 0.9, beam_length * F64(rib) / 10)
    for step in 1..bearings.size {
      (left, right) = (bearings[step - 1], bearings[step])
      corners = [(left, near), (left, far), (right, far), (right, near)]
      sketch.add_flat(
        corners.map(((bearing, distance)) => from_boat(bearing, distance)),
        1,
        0.55 * strength,
      )
    }
  }

  for edge in [facing - mirror_spread, facing + mirror_spread] {
    sketch.add_flat(stripe(edge, 3, beam_length), 0, 0.9)
  }
}

// These are finer than the lens's, and lie on a dark line.
fn draw_mirror_dashes(edit sketch: Sketch, facing: F64) {
  for edge in [facing - mirror_spread, facing + mirror_spread] {
    sketch.add_flat(stripe(edge, 22, 100), 0, 0.75)
    for from in 22..100 by 3 {
      sketch.add_flat(stripe(edge, F64(from), F64(from) + 1.5), 1, 1)
    }
  }
}

// The arrow fills with white, and he turns when it's full.
fn draw_arrow(edit sketch: Sketch, from: F64, to: F64, filled: F64) {
  neck = to - (to - from).clamp(-0.4, 0.4)
  for step in 0..24 {
    (start, end) = (mix(from, neck, F64(step) / 24), mix(from, neck, F64(step + 1) / 24))
    band: List<Point> = [
      from_boat(start, 16),
      from_boat(start, 20),
      from_boat(end, 20),
      from_boat(end, 16),
    ]
    sketch.add_flat(band, 1, if F64(step) < filled * 24 { 1.0 } else { 0.3 })
  }

  sketch.add_flat([from_boat(neck, 12.5), from_boat(neck, 23.5), from_boat(to, 18)], 1, 1)
}

fn stripe(bearing: F64, near: F64, far: F64) -> List<Point> {
  [(near, -0.35), (far, -0.35), (far, 0.35), (near, 0.35)].map(((distance, aside)) => {
    from_boat(bearing + aside / distance, distance)
  })
}
