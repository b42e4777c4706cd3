// A glimpse is a caught fall that's over too soon for the audience to see it, or is only a sliver
// at the edge of the picture.
import ../rules/afternoon { Afternoon, is_filmed }
import ../rules/compass { full_turn, half_turn }
import ../rules/fall { Fall }
import ../rules/fjord { Summer, Tower, half_view, mirror_half_view }
import ../rules/mist { mist_left, mist_time, was_spun_within }
import ../rules/turn { Turn, heading }

// A fall that's on film for this many milliseconds, in all, is more than a glimpse, unless it's a
// sliver.
const proper_look = 500

// `instant` shows it best. A sliver's tower never has its middle in the lens or a clear mirror.
pub data Glimpse { instant: Int, is_sliver: Bool }

// The instant to hold for this fall, and whether it's a sliver. This is none if the fall wasn't
// caught, or if the audience got a proper look at it.
pub fn glimpse_of(film: Afternoon, fall: Fall) -> Glimpse? {
  spec time_shown = time_on_film(film, fall, fall.end())
  spec is_middle_shown = any time in fall.start..fall.end() { is_middle_filmed(film, fall, time) }
  claim (result is not none) == (time_shown > 0 and (time_shown < 500 or not is_middle_shown))
  claim if result is some(it) { is_best_before(film, fall, it.instant, fall.end()) }
  claim if result is some(it) { it.is_sliver == not is_middle_shown }

  excerpt = excerpt_of(film, fall)
  var best: Look? = none, on_film = 0, is_sliver = true
  for time in fall.start..fall.end() {
    invariant on_film == time_on_film(film, fall, time) and on_film >= 0
    invariant is_sliver or on_film < proper_look
    invariant is_sliver
      == every earlier in fall.start..time { not is_middle_filmed(film, fall, earlier) }
    invariant (best is none) == (on_film == 0)
    invariant if best is some(it) {
      it.time < time
        and it.offset == off_center(film, fall, it.time)
        and is_best_before(film, fall, it.time, time)
    } else {
      every earlier in fall.start..time { not is_filmed(film.summer, film.turns, fall, earlier) }
    }

    look = excerpt.look_at(fall.tower, time) else continue
    on_film += 1
    if look.has_middle { is_sliver = false }
    if on_film >= proper_look and not is_sliver {
      proof range_list_join(fall.start, time + 1, fall.end())
      return none
    }

    if best is not some(it) or look.offset < it.offset { best = look }
  }

  Glimpse { instant: (try best).time, is_sliver }
}

// What the camera does during one fall. glimpse_of is asked for every frame of that, so the turns
// that are over by then are added up once, in `settled`.
data Excerpt { summer: Summer, settled: Int, under_way: List<Turn>, recent: List<Turn> }

fn excerpt_of(film: Afternoon, fall: Fall) -> Excerpt {
  // While the tower falls, it has the same heading and the same mist as the whole film.
  claim result.summer == film.summer
  claim every time in fall.start..fall.end() {
    result.settled + result.under_way.sum(turn => turn.swept(time))
      == film.turns.sum(turn => turn.swept(time))
  }

  claim every time in fall.start..fall.end() {
    was_spun_within(result.recent, 5000, time) == was_spun_within(film.turns, 5000, time)
  }

  under_way = film.turns.filter(turn => turn.start < fall.end() and fall.start < turn.end())
  settled = heading(film.turns, fall.start) - heading(under_way, fall.start)
  recent =
    film.turns.filter(turn => turn.start < fall.end() and fall.start < turn.start + mist_time)
  Excerpt { summer: film.summer, settled, under_way, recent }
}

// One instant that has a tower on film. `offset` is its angle from the middle of the lens or the
// mirror, and `has_middle` is whether its own middle is in there.
data Look { time: Int, offset: Int, has_middle: Bool }

fn Excerpt.look_at(self, tower: Tower, time: Int) -> Look? {
  facing = @settled + heading(@under_way, time)
  is_misted = mist_left(@summer, @recent, time) > 0
  (offset, edge) = match tower.framing(@summer, facing, is_misted) {
    :in_shot => (tower.off_lens(facing), half_view)
    :in_mirror => (tower.off_mirror(facing), mirror_half_view)
    :in_mist | :out_of_shot => return none
  }

  Look { time, offset, has_middle: offset <= edge }
}

spec fn time_on_film(film: Afternoon, fall: Fall, until: Int) -> Int {
  range_list(fall.start, until).count(time => is_filmed(film.summer, film.turns, fall, time))
}

// The tower's middle is within 35 degrees of where the camera points, or within 30 of straight
// behind while there's a clear mirror.
spec fn is_middle_filmed(film: Afternoon, fall: Fall, time: Int) -> Bool {
  clockwise = (film.turns.sum(turn => turn.swept(time)) - fall.tower.bearing).floor_mod(full_turn)
  clockwise <= 3500
    or clockwise >= 32500
    or (film.summer == :second
      and 15000 <= clockwise <= 21000
      and not was_spun_within(film.turns, 5000, time))
}

// The tower is on the film then, is never shown nearer a middle, and never as near before.
spec fn is_best_before(film: Afternoon, fall: Fall, best: Int, until: Int) -> Bool {
  is_filmed(film.summer, film.turns, fall, best)
    and (every time in fall.start..best {
      if is_filmed(film.summer, film.turns, fall, time) {
        off_center(film, fall, time) > off_center(film, fall, best)
      }
    })
    and every time in best..until {
      if is_filmed(film.summer, film.turns, fall, time) {
        off_center(film, fall, time) >= off_center(film, fall, best)
      }
    }
}

// How far the tower is from the middle of the lens, or of the mirror if there's one and it's
// nearer.
spec fn off_center(film: Afternoon, fall: Fall, time: Int) -> Int {
  clockwise = (film.turns.sum(turn => turn.swept(time)) - fall.tower.bearing).floor_mod(full_turn)
  off_lens = min(clockwise, full_turn - clockwise)
  if film.summer == :second { min(off_lens, (clockwise - half_turn).abs()) } else { off_lens }
}
