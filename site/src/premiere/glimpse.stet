// A glimpse is a caught fall that's over too soon for the audience to see it.
import ../rules/afternoon { Afternoon, is_filmed }
import ../rules/compass { full_turn, half_turn, sweep_between }
import ../rules/fall { Fall }
import ../rules/mist { mist_left, mist_time, was_spun_within }
import ../rules/turn { heading }

// A fall that's on film for this many milliseconds, in all, is more than a glimpse.
const proper_look = 500

// The instant that shows a glimpse best, or none if the fall isn't one.
pub fn best_instant(film: Afternoon, fall: Fall) -> Int? {
  claim (result is not none) == (0 < time_on_film(film, fall, fall.end()) < 500)
  claim if result is some(best) { is_best_before(film, fall, best, fall.end()) }

  // Nobody has to applaud a tower that they couldn't make out. If it isn't held, they saw its
  // middle.
  claim if result is none and time_on_film(film, fall, fall.end()) > 0 {
    any time in fall.start..fall.end() { is_middle_filmed(film, fall, time) }
  }

  // This is asked for every frame of a fall, so the rest of the afternoon's turns are added up
  // once.
  under_way = film.turns.filter(turn => turn.start < fall.end() and fall.start < turn.end())
  settled = heading(film.turns, fall.start) - heading(under_way, fall.start)
  recent =
    film.turns.filter(turn => turn.start < fall.end() and fall.start < turn.start + mist_time)

  var best: Int? = none, least_offset = full_turn, on_film = 0
  for time in fall.start..fall.end() {
    invariant on_film == time_on_film(film, fall, time) and 0 <= on_film < proper_look
    invariant (best is none) == (on_film == 0)
    invariant if best is some(it) {
      it < time
        and least_offset == off_center(film, fall, it)
        and is_best_before(film, fall, it, time)
    } else {
      least_offset == full_turn and every earlier in fall.start..time {
        not is_filmed(film.summer, film.turns, fall, earlier)
      }
    }

    facing = settled + heading(under_way, time)
    prove facing == film.turns.sum(turn => turn.swept(time))
    is_misted = mist_left(film.summer, recent, time) > 0
    prove is_misted == (film.summer == :second and was_spun_within(film.turns, 5000, time))
    if not fall.tower.is_on_film(film.summer, facing, is_misted) { continue }
    on_film += 1
    if on_film == proper_look {
      proof range_list_join(fall.start, time + 1, fall.end())
      return none
    }

    off_lens = sweep_between(facing, fall.tower.bearing).abs()
    offset = if fall.tower.is_in_view(facing) { off_lens } else { half_turn - off_lens }
    if offset < least_offset {
      best = time
      least_offset = offset
    }
  }

  best
}

spec fn time_on_film(film: Afternoon, fall: Fall, until: Int) -> Int {
  range_list(fall.start, until).count(time => is_filmed(film.summer, film.turns, fall, time))
}

// The tower's middle is within 35 degrees of where the camera points, or within 30 of straight
// behind while there's a clear mirror.
spec fn is_middle_filmed(film: Afternoon, fall: Fall, time: Int) -> Bool {
  clockwise = (film.turns.sum(turn => turn.swept(time)) - fall.tower.bearing).floor_mod(full_turn)
  clockwise <= 3500
    or clockwise >= 32500
    or (film.summer == :second
      and 15000 <= clockwise <= 21000
      and not was_spun_within(film.turns, 5000, time))
}

// The tower is on the film then, is never shown nearer a middle, and never as near before.
spec fn is_best_before(film: Afternoon, fall: Fall, best: Int, until: Int) -> Bool {
  is_filmed(film.summer, film.turns, fall, best)
    and (every time in fall.start..best {
      if is_filmed(film.summer, film.turns, fall, time) {
        off_center(film, fall, time) > off_center(film, fall, best)
      }
    })
    and every time in best..until {
      if is_filmed(film.summer, film.turns, fall, time) {
        off_center(film, fall, time) >= off_center(film, fall, best)
      }
    }
}

// How far the tower is from the middle of the lens, or of the mirror if there's one and it's
// nearer.
spec fn off_center(film: Afternoon, fall: Fall, time: Int) -> Int {
  clockwise = (film.turns.sum(turn => turn.swept(time)) - fall.tower.bearing).floor_mod(full_turn)
  off_lens = min(clockwise, full_turn - clockwise)
  if film.summer == :second { min(off_lens, (clockwise - half_turn).abs()) } else { off_lens }
}
