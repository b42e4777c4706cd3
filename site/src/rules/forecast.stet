// What the next pebble would meet with, for the lures' buttons to say. This is a part of shoot.stet
// because it plays ahead on a copy of the shoot, by steps that are private to that.
part of shoot

// When the next pebble will land, whether it's in the air or is flicked now.
fn Shoot.next_landing(self) -> Int {
  flying = @afternoon.pebbles.last_where(pebble => @afternoon.now <= pebble.landing())
  (flying?.start else @afternoon.now) + flight_time
}

// Whether the next pebble will land after he has signaled a turn to the glacier that's yet to
// start.
pub fn Shoot.is_next_pebble_too_late(self) -> Bool {
  // If the countdown is to such a turn and no splash comes first, it's too late just when the
  // turn's signal is due sooner than the pebble.
  spec due = @next_landing()
  spec is_quiet = (every pebble in @afternoon.pebbles {
    not (@afternoon.now <= pebble.landing() < due)
  }) and every fall in @afternoon.falls { not (@afternoon.now <= fall.end() < due) }

  claim every cue: Cue {
    if is_next(self, cue) and cue.cause == :pan(:glacier) and is_quiet {
      result == (cue.start - 1000 < due)
    }
  }

  (now, landing) = (@afternoon.now, @next_landing())

  // If his signal is due first, play on to it, since a tower may go under and hold him instead.
  var later = copy self
  while later.cameraman.subject != :glacier and later.cameraman.bored_at - notice < landing {
    invariant now <= later.afternoon.now <= landing
    invariant later.afternoon.falls == @afternoon.falls
      and later.afternoon.pebbles == @afternoon.pebbles
    invariant every cue: Cue {
      if is_next(self, cue) and is_quiet { has_kept_to(later, cue, now) }
    }

    later.tick()
  }

  later.afternoon.turns.any(turn => {
    turn.cause == :pan(:glacier) and now < turn.start < landing + notice
  })
}

// The cameraman as the next pebble will find him. He may count the towers before it lands.
pub fn Shoot.cameraman_at_next_pebble(self) -> Cameraman {
  now = @afternoon.now

  // His last chance to count is as it lands, or as he turns away if that's sooner.
  var last_chance = @next_landing()
  for turn in @afternoon.turns {
    invariant last_chance <= now + flight_time

    if now < turn.start < last_chance { last_chance = turn.start }
  }

  if not @notices_a_fall_at(last_chance) { return @cameraman }
  var later = copy self
  later.take_stock()
  later.cameraman
}
