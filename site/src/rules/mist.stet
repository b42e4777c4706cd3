// The spray that a wave leaves on his shaving mirror.
import ./fjord { Summer }
import ./turn { Turn }

pub const mist_time = 5000

// He rubs the mirror for this long before it's clear.
pub const rub_time = 500

// How long the mirror will stay misted, if no other wave comes. It's 0 if there's no mist. A wave
// spins the boat from the instant that it arrives, so the spins say when that was.
pub fn mist_left(summer: Summer, turns: [Turn], time: Int) -> Int {
  claim (result > 0) == (summer == :second and was_spun_within(turns, 5000, time))
  claim (result > 500) == (summer == :second and was_spun_within(turns, 4500, time))

  // It counts down from the latest wave.
  claim result >= 0
  claim if result > 0 {
    (any turn in turns {
      turn.cause == :spin and turn.start == time + result - 5000 and turn.start <= time
    })
      and every turn in turns {
        turn.cause != :spin or not (time + result - 5000 < turn.start <= time)
      }
  }

  if not summer.has_mirror { return 0 }
  var left = 0
  for turn in turns {
    if turn.cause == :spin and turn.start <= time {
      left = max(left, turn.start + mist_time - time)
    }
  }

  left
}

// A wave began to spin the boat less than `span` milliseconds before this time.
pub spec fn was_spun_within(turns: [Turn], span: Int, time: Int) -> Bool {
  any turn in turns {
    turn.cause == :spin and turn.start <= time < turn.start + span
  }
}
