// A glimpse is a caught fall that's over too soon for the audience to see it, or is only a sliver
// at the edge of the picture.
import ../rules/afternoon { Afternoon, is_filmed }
import ../rules/compass { full_turn, half_turn }
import ../rules/fall { Fall }
import ../rules/fjord { half_view, mirror_half_view }
import ../rules/mist { mist_left, mist_time, was_spun_within }
import ../rules/turn { heading }

// A fall that's on film for this many milliseconds, in all, is more than a glimpse, unless it's a
// sliver.
const proper_look = 500

// `instant` shows it best. A sliver's tower never has its middle in the lens or a clear mirror.
pub data Glimpse { instant: Int, is_sliver: Bool }

// This is none if the fall isn't one.
pub fn glimpse_of(film: Afternoon, fall: Fall) -> Glimpse? {
  spec time_shown = time_on_film(film, fall, fall.end())
  spec is_middle_shown = any time in fall.start..fall.end() { is_middle_filmed(film, fall, time) }
  claim (result is not none) == (time_shown > 0 and (time_shown < 500 or not is_middle_shown))
  claim if result is some(it) { is_best_before(film, fall, it.instant, fall.end()) }
  claim if result is some(it) { it.is_sliver == not is_middle_shown }

  // Nobody has to applaud a tower that they couldn't make out. If it isn't held, they saw its
  // middle.
  claim if result is none and time_shown > 0 { is_middle_shown }

  // This is asked for every frame of a fall, so the rest of the afternoon's turns are added up
  // once.
  under_way = film.turns.filter(turn => turn.start < fall.end() and fall.start < turn.end())
  settled = heading(film.turns, fall.start) - heading(under_way, fall.start)
  recent =
    film.turns.filter(turn => turn.start < fall.end() and fall.start < turn.start + mist_time)

  var best: Int? = none, least_offset = full_turn, on_film = 0, is_sliver = true
  for time in fall.start..fall.end() {
    invariant on_film == time_on_film(film, fall, time) and on_film >= 0
    invariant is_sliver or on_film < proper_look
    invariant is_sliver
      == every earlier in fall.start..time { not is_middle_filmed(film, fall, earlier) }
    invariant (best is none) == (on_film == 0)
    invariant if best is some(it) {
      it < time
        and least_offset == off_center(film, fall, it)
        and is_best_before(film, fall, it, time)
    } else {
      least_offset == full_turn and every earlier in fall.start..time {
        not is_filmed(film.summer, film.turns, fall, earlier)
      }
    }

    facing = settled + heading(under_way, time)
    prove facing == film.turns.sum(turn => turn.swept(time))
    is_misted = mist_left(film.summer, recent, time) > 0
    prove is_misted == (film.summer == :second and was_spun_within(film.turns, 5000, time))
    (offset, edge) = match fall.tower.framing(film.summer, facing, is_misted) {
      :in_shot => (fall.tower.off_lens(facing), half_view)
      :in_mirror => (fall.tower.off_mirror(facing), mirror_half_view)
      :in_mist | :out_of_shot => continue
    }

    on_film += 1
    if offset <= edge { is_sliver = false }
    if on_film >= proper_look and not is_sliver {
      proof range_list_join(fall.start, time + 1, fall.end())
      return none
    }

    if offset < least_offset {
      best = time
      least_offset = offset
    }
  }

  Glimpse { instant: try best, is_sliver }
}

spec fn time_on_film(film: Afternoon, fall: Fall, until: Int) -> Int {
  range_list(fall.start, until).count(time => is_filmed(film.summer, film.turns, fall, time))
}

// The tower's middle is within 35 degrees of where the camera points, or within 30 of straight
// behind while there's a clear mirror.
spec fn is_middle_filmed(film: Afternoon, fall: Fall, time: Int) -> Bool {
  clockwise = (film.turns.sum(turn => turn.swept(time)) - fall.tower.bearing).floor_mod(full_turn)
  clockwise <= 3500
    or clockwise >= 32500
    or (film.summer == :second
      and 15000 <= clockwise <= 21000
      and not was_spun_within(film.turns, 5000, time))
}

// The tower is on the film then, is never shown nearer a middle, and never as near before.
spec fn is_best_before(film: Afternoon, fall: Fall, best: Int, until: Int) -> Bool {
  is_filmed(film.summer, film.turns, fall, best)
    and (every time in fall.start..best {
      if is_filmed(film.summer, film.turns, fall, time) {
        off_center(film, fall, time) > off_center(film, fall, best)
      }
    })
    and every time in best..until {
      if is_filmed(film.summer, film.turns, fall, time) {
        off_center(film, fall, time) >= off_center(film, fall, best)
      }
    }
}

// How far the tower is from the middle of the lens, or of the mirror if there's one and it's
// nearer.
spec fn off_center(film: Afternoon, fall: Fall, time: Int) -> Int {
  clockwise = (film.turns.sum(turn => turn.swept(time)) - fall.tower.bearing).floor_mod(full_turn)
  off_lens = min(clockwise, full_turn - clockwise)
  if film.summer == :second { min(off_lens, (clockwise - half_turn).abs()) } else { off_lens }
}
