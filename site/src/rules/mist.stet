// The spray that a wave leaves on his shaving mirror.
import ./fjord { Summer }
import ./turn { Turn }

pub const mist_time = 5000

// He rubs the mirror for this long before it's clear.
pub const rub_time = 500

// How long the mirror will stay misted, if no other wave comes. It's 0 if there's no mist. A wave
// spins the boat from the instant that it arrives, so the spins say when that was.
pub fn mist_left(summer: Summer, turns: [Turn], time: Int) -> Int {
  if not summer.has_mirror { return 0 }
  var left = 0
  for turn in turns {
    if turn.cause == :spin and turn.start <= time {
      left = max(left, turn.start + mist_time - time)
    }
  }

  left
}
