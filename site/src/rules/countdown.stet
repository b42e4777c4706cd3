// His next turn, and what the page promises by counting down to it. Shoot has to keep that promise.
import ./afternoon { Afternoon }
import ./shoot { Shoot }
import ./turn { Cause }

// When a turn will start, and why.
pub data Cue { start: Int, cause: Cause }

// This may be known well before it's signaled in the picture.
pub fn next_turn(shoot: Shoot) -> Cue? {
  claim if result is some(cue) { is_next(shoot, cue) }
  claim (result is none) == is_staying_put(shoot)

  now = shoot.afternoon.now
  var coming = shoot.afternoon.turns
    .filter(turn => turn.start > now)
    .map(turn => Cue { start: turn.start, cause: turn.cause })
  if shoot.cameraman.intention(now) is some((start, subject)) {
    coming.push(Cue { start, cause: :pan(subject) })
  }

  coming.min_by(cue => cue.start)
}

// No turn is still to start, on the record or in his mind.
pub spec fn is_staying_put(shoot: Shoot) -> Bool {
  shoot.cameraman.intention(shoot.afternoon.now) is none
    and every turn in shoot.afternoon.turns { turn.start <= shoot.afternoon.now }
}

// Neither the record nor his mind has a turn that starts after now and before this time.
pub spec fn is_clear_until(shoot: Shoot, time: Int) -> Bool {
  has_no_turn_between(shoot.afternoon, shoot.afternoon.now, time)
    and if shoot.cameraman.intention(shoot.afternoon.now) is some((start, _)) { start >= time }
}

// This turn is on the record or in his mind, and is the first that's still to start.
pub spec fn is_next(shoot: Shoot, cue: Cue) -> Bool {
  now = shoot.afternoon.now
  is_intended =
    cue.cause is :pan(subject) and shoot.cameraman.intention(now) == (cue.start, subject)
  now < cue.start
    and is_clear_until(shoot, cue.start)
    and (is_intended or is_recorded(shoot.afternoon, cue))
}

// Nothing has come before the turn that was next at `began`. It's still next, or it started on
// time.
pub spec fn has_kept_to(shoot: Shoot, cue: Cue, began: Int) -> Bool {
  has_no_turn_between(shoot.afternoon, began, cue.start)
    and if shoot.afternoon.now < cue.start {
      is_next(shoot, cue)
    } else {
      is_recorded(shoot.afternoon, cue)
    }
}

// From `began` until the turn was due, or until now, no pebble landed and no tower went under.
pub spec fn was_quiet_before(afternoon: Afternoon, cue: Cue, began: Int) -> Bool {
  until = min(cue.start, afternoon.now)
  (every pebble in afternoon.pebbles { not (began <= pebble.landing() < until) })
    and every fall in afternoon.falls { not (began <= fall.end() < until) }
}

spec fn is_recorded(afternoon: Afternoon, cue: Cue) -> Bool {
  any turn in afternoon.turns { turn.start == cue.start and turn.cause == cue.cause }
}

pub spec fn has_no_turn_between(afternoon: Afternoon, from: Int, to: Int) -> Bool {
  every turn in afternoon.turns { not (from < turn.start < to) }
}
