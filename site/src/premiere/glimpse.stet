// A glimpse is a caught fall that's over too soon for the audience to see it.
import ../rules/afternoon { Afternoon, is_filmed }
import ../rules/compass { full_turn, sweep_between }
import ../rules/fall { Fall }
import ../rules/turn { heading }

// A fall that's in the lens for this many milliseconds, in all, is more than a glimpse.
const proper_look = 500

// The instant that shows a glimpse best, or none if the fall isn't one.
pub fn best_instant(film: Afternoon, fall: Fall) -> Int? {
  claim (result is not none) == (0 < time_in_lens(film, fall, fall.end()) < 500)
  claim if result is some(best) { is_best_before(film, fall, best, fall.end()) }

  // This is asked for every frame of a fall, so the rest of the afternoon's turns are added up
  // once.
  under_way = film.turns.filter(turn => turn.start < fall.end() and fall.start < turn.end())
  settled = heading(film.turns, fall.start) - heading(under_way, fall.start)

  var best: Int? = none, least_offset = full_turn, in_lens = 0
  for time in fall.start..fall.end() {
    invariant in_lens == time_in_lens(film, fall, time) and 0 <= in_lens < proper_look
    invariant (best is none) == (in_lens == 0)
    invariant if best is some(it) {
      it < time
        and least_offset == off_center(film, fall, it)
        and is_best_before(film, fall, it, time)
    } else {
      least_offset == full_turn
        and every earlier in fall.start..time { not is_filmed(film.turns, fall, earlier) }
    }

    facing = settled + heading(under_way, time)
    prove facing == film.turns.sum(turn => turn.swept(time))
    if not fall.tower.is_in_view(facing) { continue }
    in_lens += 1
    if in_lens == proper_look {
      proof range_list_join(fall.start, time + 1, fall.end())
      return none
    }

    offset = sweep_between(facing, fall.tower.bearing).abs()
    if offset < least_offset {
      best = time
      least_offset = offset
    }
  }

  best
}

spec fn time_in_lens(film: Afternoon, fall: Fall, until: Int) -> Int {
  range_list(fall.start, until).count(time => is_filmed(film.turns, fall, time))
}

// The tower is on the film then, never nearer the middle, and never as near before.
spec fn is_best_before(film: Afternoon, fall: Fall, best: Int, until: Int) -> Bool {
  is_filmed(film.turns, fall, best)
    and (every time in fall.start..best {
      off_center(film, fall, time) > off_center(film, fall, best)
    })
    and every time in best..until { off_center(film, fall, time) >= off_center(film, fall, best) }
}

spec fn off_center(film: Afternoon, fall: Fall, time: Int) -> Int {
  clockwise = (film.turns.sum(turn => turn.swept(time)) - fall.tower.bearing).floor_mod(full_turn)
  min(clockwise, full_turn - clockwise)
}
