// The game itself: the glacier's moves, the cameraman's answers, and the cards between them.
import ./afternoon { Afternoon, spin_time }
import ./cameraman { Cameraman, shortest_shot }
import ./compass { Spot, boat, sweep_between }
import ./countdown {
  Cue, has_kept_to, has_no_turn_between, is_clear_until, is_next, is_staying_put, was_quiet_before,
}
import ./fall { Fall }
import ./fjord { Summer, Tower, glacier_bearing, is_water }
import ./intertitle { Intertitle }
import ./lookout { what_comes_next }
import ./pebble { Pebble, flight_time }
import ./turn { notice }

part forecast

pub type Shoot {
  pub readonly afternoon: Afternoon,
  pub readonly cameraman: Cameraman = Cameraman(),
  // The afternoon stands still while a card is up, so that nothing happens out of sight behind it.
  pub readonly card: Intertitle?,
  card_age: Int = 0,
  // How many falls he knows of, from seeing them or from counting the towers.
  falls_noticed: Int = 0,
}
  // He only knows of falls that are over.
  claim 0 <= @falls_noticed <= @afternoon.falls.size
  claim every fall in @afternoon.falls[..@falls_noticed] { fall.end() <= @afternoon.now }
  // The last card cuts off no turn that he has signaled.
  claim every pub method { cuts_off_no_turn(old self, self) }
  // Once it's over, it stays over, and nothing changes the film.
  claim every pub method {
    if (old self).is_over() { @is_over() and identical(@afternoon, old @afternoon) }
  }
  // Only the player tips a tower or flicks a pebble, and no move takes any time.
  claim every pub method except [tip] { @afternoon.falls == old @afternoon.falls }
  claim every pub method except [flick] { @afternoon.pebbles == old @afternoon.pebbles }
  claim every pub method except [advance] { @afternoon.now == old @afternoon.now }
  // The summer never changes under him.
  claim every pub method { @afternoon.summer == old @afternoon.summer }
  // His mind keeps in step with the record.
  claim @cameraman.is_on_schedule(@afternoon)
  claim @cameraman.knows_his_aim(@afternoon)
  // The turn that the page counts down to starts when it says, and none starts sooner, unless a
  // pebble lands first, or a tower is tipped or goes under.
  claim every pub method {
    every cue: Cue {
      if is_next(old self, cue)
          and @afternoon.falls == old @afternoon.falls
          and was_quiet_before(@afternoon, cue, old @afternoon.now) {
        has_kept_to(self, cue, old @afternoon.now)
      }
    }
  }
  // If it counts down to none, there's none until a pebble lands or a tower is tipped.
  claim every pub method except [tip] {
    if is_staying_put(old self) and not has_pebble_landed_since(@afternoon, old @afternoon.now) {
      is_staying_put(self) and @afternoon.turns == old @afternoon.turns
    }
  }
  // A tower that goes under may hold him for longer, but never brings a turn forward.
  claim every pub method except [tip] {
    every time: Int {
      if is_clear_until(old self, time)
          and not has_pebble_landed_since(@afternoon, old @afternoon.now) {
        is_clear_until(self, time) and has_no_turn_between(@afternoon, old @afternoon.now, time)
      }
    }
  }

const card_time = 3400

pub fn Shoot.new(summer: Summer = :first) -> Shoot {
  claim result.afternoon.summer == summer

  opening = if summer == :first { Intertitle.arrival } else { :next_summer }
  Shoot { afternoon: Afternoon(summer: summer), card: opening }
}

pub fn Shoot.is_over(self) -> Bool {
  // The film never ends while a tower is standing or falling.
  claim if result {
    every tower: Tower { not @afternoon.is_standing(tower) }
  }

  claim if result { not @afternoon.is_ice_falling() }

  proof pigeonhole(@afternoon.falls, fall => fall.tower, Tower.all)
  @falls_noticed == Tower.all.size and @card is none
}

pub fn Shoot.dismiss_card(edit self) {
  @card = none
  @card_age = 0
}

pub fn Shoot.can_tip(self, tower: Tower) -> Bool {
  @card is none and @afternoon.is_standing(tower) and not @afternoon.is_ice_falling()
}

pub fn Shoot.tip(edit self, tower: Tower) {
  claim if (old self).can_tip(tower) {
    @afternoon.falls == old @afternoon.falls + [Fall { tower, start: @afternoon.now }]
  } else {
    identical(self, old self)
  }

  if @can_tip(tower) { _ = @afternoon.tip(tower) }
}

// There's one pebble at a time. The next is ready once he has begun to turn for the last.
pub fn Shoot.can_flick(self) -> Bool {
  // While any tower is above the water, only another pebble stands in the way. After that, there
  // are none.
  spec is_ice_left = any tower: Tower {
    every fall in @afternoon.falls { fall.tower != tower or @afternoon.now < fall.end() }
  }

  claim result
    == (is_ice_left
      and not @afternoon.is_look_owed()
      and every pebble in @afternoon.pebbles { pebble.landing() < @afternoon.now })

  is_pebble_flying = @afternoon.pebbles.any(pebble => @afternoon.now <= pebble.landing())
  is_any_tower_up =
    Tower.all.any(tower => @afternoon.is_standing(tower)) or @afternoon.is_ice_falling()
  is_any_tower_up and not is_pebble_flying and not @afternoon.is_look_owed()
}

pub fn Shoot.flick(edit self, target: Spot) {
  claim if (old self).can_flick() and is_water(target) {
    @afternoon.pebbles == old @afternoon.pebbles + [Pebble { target, start: @afternoon.now }]
  } else {
    identical(self, old self)
  }

  if not @can_flick() or not is_water(target) { return }
  @dismiss_card()
  @afternoon.flick(target)
}

// Time passes a millisecond at a time, so the frame rate makes no difference to what he catches.
pub fn Shoot.advance(edit self, milliseconds: Int) {
  // Once the page has said that he'll stay put, no new turn starts, however long the player waits,
  // unless a pebble lands.
  spec began = old @afternoon.now
  spec was_said_to_stay = what_comes_next(old self) == "Only a pebble will move him."
  claim if was_said_to_stay and not has_pebble_landed_since(@afternoon, began) {
    every turn in @afternoon.turns { turn.start <= began }
  }

  // The afternoon never runs ahead of the clock, and only a card or its end holds it up.
  claim began <= @afternoon.now <= began + max(milliseconds, 0)
  claim if old @card is none and @falls_noticed == old @falls_noticed and not @is_over() {
    @afternoon.now == began + max(milliseconds, 0)
  }

  // Nothing happens behind a card.
  spec card_left = if old @card is none { 0 } else { card_time - old @card_age }
  claim if milliseconds <= card_left { identical(@afternoon, old @afternoon) }

  for passed in 0..milliseconds {
    invariant if passed <= card_left { identical(@afternoon, old @afternoon) }
    invariant if passed < card_left { @card is not none and @card_age == old @card_age + passed }
    invariant began <= @afternoon.now <= began + passed
    invariant @falls_noticed >= old @falls_noticed and cuts_off_no_turn(old self, self)
    invariant if old @card is none and @falls_noticed == old @falls_noticed {
      @card is none and (@is_over() or @afternoon.now == began + passed)
    }

    invariant if was_said_to_stay and not has_pebble_landed_since(@afternoon, began) {
      is_staying_put(self) and every turn in @afternoon.turns { turn.start <= began }
    }

    invariant every cue: Cue {
      if is_next(old self, cue) and was_quiet_before(@afternoon, cue, began) {
        has_kept_to(self, cue, began)
      }
    }

    invariant every time: Int {
      if is_clear_until(old self, time) and not has_pebble_landed_since(@afternoon, began) {
        is_clear_until(self, time) and has_no_turn_between(@afternoon, began, time)
      }
    }

    if @card is not none {
      @card_age += 1
      if @card_age >= card_time { @dismiss_card() }
    } else if not @is_over() {
      @tick()
    }
  }
}

spec fn cuts_off_no_turn(earlier: Shoot, later: Shoot) -> Bool {
  if earlier.falls_noticed < Tower.all.size and later.falls_noticed == Tower.all.size {
    every turn in later.afternoon.turns { turn.end() <= later.afternoon.now }
  }
}

spec fn has_pebble_landed_since(afternoon: Afternoon, time: Int) -> Bool {
  any pebble in afternoon.pebbles { time <= pebble.landing() < afternoon.now }
}

// Its claims are one millisecond's share of those on the countdown.
fn Shoot.tick(edit self) {
  spec began = old @afternoon.now
  claim @afternoon.now == began + 1 and @falls_noticed >= old @falls_noticed
  claim cuts_off_no_turn(old self, self)
  claim @afternoon.falls == old @afternoon.falls and @afternoon.pebbles == old @afternoon.pebbles
  claim every turn in old @afternoon.turns { @afternoon.turns.has(turn) }
  claim every turn in @afternoon.turns { (old @afternoon.turns).has(turn) or turn.start > began }
  claim if is_staying_put(old self) and not has_pebble_landed_since(@afternoon, began) {
    is_staying_put(self) and @afternoon.turns == old @afternoon.turns
  }

  claim every cue: Cue {
    if is_next(old self, cue) and was_quiet_before(@afternoon, cue, began) {
      has_kept_to(self, cue, began)
    }
  }

  claim every time: Int {
    if is_clear_until(old self, time) and not has_pebble_landed_since(@afternoon, began) {
      is_clear_until(self, time) and has_no_turn_between(@afternoon, began, time)
    }
  }

  @hear_splashes()
  @cameraman.think(edit @afternoon)
  @afternoon.tick()
  if @notices_a_fall_at(@afternoon.now) { @take_stock() }
}

fn Shoot.hear_splashes(edit self) {
  spec was = old @afternoon
  spec began = was.now
  claim @afternoon.now == began and @falls_noticed == old @falls_noticed and @card == old @card
  claim @afternoon.falls == was.falls and @afternoon.pebbles == was.pebbles
  claim every turn in was.turns { @afternoon.turns.has(turn) }
  claim every turn in @afternoon.turns { was.turns.has(turn) or turn.start > began }

  // With no pebble, the most that can happen is that he puts off a pan.
  claim if was.pebbles.all(pebble => pebble.landing() != began) {
    identical(@afternoon, was)
      and is_staying_put(self) == is_staying_put(old self)
      and (every time: Int {
        if is_clear_until(old self, time) { is_clear_until(self, time) }
      })
      and if was.falls.all(fall => fall.end() != began) { identical(self, old self) }
  }

  now = @afternoon.now
  if @afternoon.pebbles.last() is some(pebble) and pebble.landing() == now {
    @cameraman.hear_pebble(edit @afternoon, pebble.target)
  }

  if @afternoon.falls.last() is some(fall) and fall.end() == now {
    if not @afternoon.was_caught(fall.tower) { @cameraman.miss_fall(fall) }
  }
}

// He takes in a fall once he has been facing the glacier for a moment, with the last wave behind
// him. The last card ends the film, so it can't come between the two looks of a feint.
fn Shoot.notices_a_fall_at(self, time: Int) -> Bool {
  @falls_noticed < @afternoon.falls.size
    and (@afternoon.falls.size < Tower.all.size or @afternoon.turns.all(turn => turn.end() <= time))
    and @afternoon.falls.all(fall => time >= fall.arrival(boat) + spin_time)
    and @afternoon.turns.all(turn => time <= turn.start or time >= turn.end() + shortest_shot)
    and sweep_between(@afternoon.still(time).heading, glacier_bearing) == 0
}

fn Shoot.take_stock(edit self) {
  proved require not @afternoon.is_ice_falling()

  news = @afternoon.falls[@falls_noticed..].map(fall => fall.tower)
  had = Tower.all.size - @falls_noticed
  @falls_noticed = @afternoon.falls.size
  if news.last_where(tower => @afternoon.was_caught(tower)) is some(tower) {
    @card = Intertitle.caught(tower, @afternoon.sightings.size)
  } else if @falls_noticed == Tower.all.size {
    @card = Intertitle.nothing_left
  } else {
    @cameraman.grow_suspicious()
    @card = Intertitle.missed(@cameraman.suspicion, had)
  }
}
