// The record of an afternoon. It only ever grows, and both the game and the premiere are drawn from
// its stills, so the two can't disagree about what happened.
import ./compass { Spot, Sweep, Time, boat, full_turn }
import ./fall { Fall }
import ./fjord { Framing, Summer, Tower }
import ./mist { mist_left, rub_time, was_spun_within }
import ./pebble { Pebble }
import ./turn { Subject, Turn, TurnTime, faces, heading, is_still, latest_subject, notice }

pub const spin_time = 2600

// A fall is a close shave if he films its place less than this long after it's under.
const whisker = 1000

// One instant of the afternoon, with all that's needed to draw it.
pub data Still {
  summer: Summer,
  time: Int,
  heading: Int,
  boat_heading: Int,
  mist_left: Int,
  falls: List<Fall>,
  pebbles: List<Pebble>,
}

pub fn Still.is_misted(self) -> Bool { @mist_left > 0 }

pub fn Still.is_being_rubbed(self) -> Bool { 0 < @mist_left <= rub_time }

pub fn Still.framing(self, tower: Tower) -> Framing {
  tower.framing(@summer, @heading, @is_misted())
}

// Whether any tower is in the lens or a clear mirror, standing or falling.
pub fn Still.shows_a_tower(self) -> Bool {
  Tower.all.any(tower => {
    is_under = @falls.any(fall => fall.tower == tower and fall.end() <= @time)
    @framing(tower).is_on_film and not is_under
  })
}

// The first instant at which a fall was on film.
pub data Sighting { fall: Fall, time: Int }

// The first instant at which the place of an unseen fall was on film, if that was only just too
// late.
pub data Shave { fall: Fall, time: Int }

pub type Afternoon {
  pub readonly summer: Summer,
  pub readonly now: Time = 0,
  pub readonly turns: List<Turn> = [],
  pub readonly falls: List<Fall> = [],
  pub readonly pebbles: List<Pebble> = [],
  pub readonly sightings: List<Sighting> = [],
  pub readonly shaves: List<Shave> = [],
}
  claim every fall in @falls { fall.start <= @now }
  claim every pebble in @pebbles { pebble.start <= @now }
  // No tower falls twice, and no two fall at once.
  claim every later in 0..@falls.size {
    every earlier in 0..later {
      @falls[earlier].tower != @falls[later].tower and @falls[earlier].end() <= @falls[later].start
    }
  }
  // The boat never starts to spin except as a wave arrives.
  claim every turn in @turns {
    if turn.cause == :spin {
      any fall in @falls { turn.start == fall.arrival(boat) }
    }
  }
  // Every wave spins it, just once, and all the way round.
  claim @turns.filter(turn => turn.cause == :spin).map(turn => Int(turn.start))
    == @falls.map(fall => fall.arrival(boat))
  claim every turn in @turns {
    if turn.cause == :spin { turn.sweep.abs() == full_turn and turn.duration == spin_time }
  }
  // Whenever the camera is still, it points at what he's said to be filming.
  claim every time: Int {
    if is_still(@turns, time) {
      faces(@turns.sum(turn => turn.swept(time)), latest_subject(@turns, time))
    }
  }
  // Each pan ends on its subject, even if a spin hides that.
  claim every turn in @turns {
    if turn.cause is :pan(subject) { faces(aim_by(@turns, turn.end()), subject) }
  }
  // He's never credited with a fall that isn't on the film.
  claim every sighting in @sightings {
    @falls.has(sighting.fall)
      and 0 <= sighting.time < @now
      and is_filmed(@summer, @turns, sighting.fall, sighting.time)
  }
  // He's credited with every fall that is, from its first instant there.
  claim every fall in @falls {
    every time in 0..@now {
      if is_filmed(@summer, @turns, fall, time) {
        any sighting in @sightings { sighting.fall == fall and sighting.time <= time }
      }
    }
  }
  // He's credited with each just once, in the order that they fell.
  claim every later in 0..@sightings.size {
    every earlier in 0..later {
      @sightings[earlier].fall.end() <= @sightings[later].fall.start
    }
  }
  // Each close shave is a real one, and that fall is nowhere on the film.
  claim every shave in @shaves {
    @falls.has(shave.fall)
      and shave.time <= @now
      and is_just_missed(@summer, @turns, shave.fall, shave.time)
  }
  claim every shave in @shaves {
    every sighting in @sightings { sighting.fall.tower != shave.fall.tower }
  }
  // Every unseen fall that he only just missed is a close shave, from the first such instant.
  claim every fall in @falls {
    every time in 0..=@now {
      if is_just_missed(@summer, @turns, fall, time) {
        (any sighting in @sightings { sighting.fall == fall })
          or any shave in @shaves { shave.fall == fall and shave.time <= time }
      }
    }
  }
  // Each counts just once, in the order that they fell.
  claim every later in 0..@shaves.size {
    every earlier in 0..later { @shaves[earlier].fall.end() <= @shaves[later].fall.start }
  }
  claim every method { @summer == old @summer }
  // Nothing changes a still that's in the past.
  claim every method {
    every time in 0..old @now { identical(@still(time), (old self).still(time)) }
  }
  // Nothing changes where the camera will point during the next second, either.
  claim every method {
    every time in 0..=old @now + 1000 { heading(@turns, time) == heading(old @turns, time) }
  }
  // A turn is never called off or altered, and a new one is at least a second away.
  claim every method {
    @turns.starts_with(old @turns)
      and every turn in @turns[(old @turns).size..] { turn.start >= @now + 1000 }
  }

spec fn aim_by(turns: [Turn], time: Int) -> Int { turns.sum(turn => turn.change_of_aim(time)) }

pub spec fn is_filmed(summer: Summer, turns: [Turn], fall: Fall, time: Int) -> Bool {
  fall.start <= time < fall.end() and is_place_filmed(summer, turns, fall.tower, time)
}

spec fn is_just_missed(summer: Summer, turns: [Turn], fall: Fall, time: Int) -> Bool {
  fall.end() <= time < fall.end() + 1000 and is_place_filmed(summer, turns, fall.tower, time)
}

// Some of the angle that the tower's fall takes up is within 35 degrees of where the camera points,
// or in the second summer, within 30 of straight behind while the mirror is clear.
spec fn is_place_filmed(summer: Summer, turns: [Turn], tower: Tower, time: Int) -> Bool {
  clockwise = (turns.sum(turn => turn.swept(time)) - tower.bearing).floor_mod(full_turn)
  (lens_reach, mirror_reach) = (3500 + tower.half_width(), 3000 + tower.half_width())
  clockwise <= lens_reach
    or clockwise >= full_turn - lens_reach
    or (summer == :second
      and 18000 - mirror_reach <= clockwise <= 18000 + mirror_reach
      and not was_spun_within(turns, 5000, time))
}

// A wave reached the boat less than `span` milliseconds before this time.
spec fn was_hit_within(falls: [Fall], span: Int, time: Int) -> Bool {
  any fall in falls { fall.arrival(boat) <= time < fall.arrival(boat) + span }
}

pub fn Afternoon.new(summer: Summer = :first) -> Afternoon { Afternoon { summer } }

pub fn Afternoon.still(self, time: Int) -> Still {
  // It has the heading that the sightings are judged by, and whatever had set out by then.
  claim result.time == time and result.heading == @turns.sum(turn => turn.swept(time))
  claim result.summer == @summer
  claim every fall: Fall {
    result.falls.has(fall) == (@falls.has(fall) and fall.start <= time)
  }

  claim every pebble: Pebble {
    result.pebbles.has(pebble) == (@pebbles.has(pebble) and pebble.start <= time)
  }

  // The boat turns with every spin, and with no pan.
  claim result.boat_heading
    == @turns.filter(turn => turn.cause == :spin).sum(turn => turn.swept(time))

  // The boat lies as it did at first, unless a wave has just reached it.
  claim if @falls.all(fall => not (0 < time - fall.arrival(boat) < spin_time)) {
    result.boat_heading % full_turn == 0
  }

  // The mirror is misted for five seconds from each wave's arrival, and rubbed for the last half.
  claim result.is_misted() == (@summer == :second and was_hit_within(@falls, 5000, time))
  claim result.is_being_rubbed() == (result.is_misted() and not was_hit_within(@falls, 4500, time))

  // No applause or groan starts for a blank mirror: a tower that starts one then is in the lens.
  claim if result.is_misted() {
    (every it in @sightings { it.time != time or it.fall.tower.is_in_view(result.heading) })
      and every it in @shaves { it.time != time or it.fall.tower.is_in_view(result.heading) }
  }

  Still {
    summer: @summer,
    time,
    heading: heading(@turns, time),
    boat_heading: @turns.sum(turn => if turn.cause == :spin { turn.swept(time) } else { 0 }),
    mist_left: mist_left(@summer, @turns, time),
    falls: @falls.filter(fall => fall.start <= time),
    pebbles: @pebbles.filter(pebble => pebble.start <= time),
  }
}

pub fn Afternoon.is_standing(self, tower: Tower) -> Bool { @falls.all(fall => fall.tower != tower) }

pub fn Afternoon.was_caught(self, tower: Tower) -> Bool {
  // This is what the buttons and the cards go by, so it has to agree with the film.
  claim result == any fall in @falls {
    fall.tower == tower and any time in 0..@now { is_filmed(@summer, @turns, fall, time) }
  }

  @sightings.any(sighting => sighting.fall.tower == tower)
}

pub fn Afternoon.was_close_shave(self, tower: Tower) -> Bool {
  // No fall is both a catch and a close shave.
  claim result
    == (not @was_caught(tower) and any fall in @falls {
      fall.tower == tower and any time in 0..=@now { is_just_missed(@summer, @turns, fall, time) }
    })

  @shaves.any(shave => shave.fall.tower == tower)
}

pub fn Afternoon.is_misted(self) -> Bool {
  // This is what the beam, the dial and the buttons go by, so it has to agree with the film.
  claim result == @still(@now).is_misted()

  mist_left(@summer, @turns, @now) > 0
}

pub fn Afternoon.is_ice_falling(self) -> Bool { @falls.any(fall => @now < fall.end()) }

// Whether a pan to a lure or a ripple has yet to start.
pub fn Afternoon.is_look_owed(self) -> Bool {
  @turns.any(turn => turn.cause is :pan(subject) and subject != :glacier and @now < turn.start)
}

// The turns that the player has to be shown now.
pub fn Afternoon.signals(self) -> List<Turn> {
  // A turn is signaled from a second before it starts until it's over, and at no other time.
  claim result == @turns.filter(turn => turn.start - 1000 <= @now < turn.start + turn.duration)

  // Between them, they account for all that the camera will do in the next second.
  claim every time in @now..=@now + 1000 {
    heading(@turns, time) - heading(@turns, @now) == heading(result, time) - heading(result, @now)
  }

  // If there are none, the camera will keep still for a whole second.
  claim if result.is_empty() {
    every time in @now..=@now + 1000 { heading(@turns, time) == heading(@turns, @now) }
  }

  @turns.filter(turn => turn.is_signaled(@now))
}

// The heading that a turn's signal marks: where it leaves his lens, once the boat has stopped.
pub fn Afternoon.goal(self, turn: Turn) -> Int {
  // Whatever else is turning him, a pan's mark is on what he's turning to.
  claim if @turns.has(turn) and turn.cause is :pan(subject) { faces(result, subject) }

  // If the camera is at rest when a turn ends, it rests on that turn's mark.
  claim if @turns.has(turn) and is_still(@turns, turn.end()) {
    (heading(@turns, turn.end()) - result) % full_turn == 0
  }

  proof only_pans_change_his_aim(@turns, turn.end())
  @turns.sum(it => it.change_of_aim(turn.end()))
}

// Exposes one millisecond of film.
pub fn Afternoon.tick(edit self) {
  claim @now == old @now + 1

  if @falls.last() is some(fall) and fall.is_under_way(@now) {
    if is_filming(@summer, @turns, fall.tower, @now)
        and @sightings.all(sighting => sighting.fall != fall) {
      @sightings.push(Sighting { fall, time: @now })
    }
  }

  @now += 1

  // The next tower may be falling by now, so this needn't be the last fall.
  if @falls.last_where(it => it.end() <= @now < it.end() + whisker) is some(fall) {
    is_judged = @sightings.any(it => it.fall == fall) or @shaves.any(it => it.fall == fall)
    if not is_judged and is_filming(@summer, @turns, fall.tower, @now) {
      @shaves.push(Shave { fall, time: @now })
    }
  }
}

fn is_filming(summer: Summer, turns: [Turn], tower: Tower, time: Int) -> Bool {
  tower.framing(summer, heading(turns, time), mist_left(summer, turns, time) > 0).is_on_film
}

// Tips a tower, unless it has gone already or another is still falling.
pub fn Afternoon.tip(edit self, tower: Tower) -> Bool {
  claim result == ((old self).is_standing(tower) and not (old self).is_ice_falling())
  claim if result { @falls == old @falls + [Fall { tower, start: @now }] }
  claim if not result { identical(self, old self) }

  if not @is_standing(tower) or @is_ice_falling() { return false }
  fall = Fall { tower, start: @now }
  sweep = if tower.bearing > 0 { -full_turn } else { full_turn }
  @turns.push(Turn { start: fall.arrival(boat), duration: spin_time, sweep, cause: :spin })
  @falls.push(fall)
  prove every time in 0..@now {
    mist_left(@summer, @turns, time) == mist_left(@summer, old @turns, time)
  }

  true
}

pub fn Afternoon.flick(edit self, target: Spot) { @pebbles.push(Pebble { target, start: @now }) }

// Where the camera will point once all the turns on the record are over.
pub spec fn Afternoon.last_heading(self) -> Int { @turns.sum(turn => turn.sweep) }

pub spec fn Afternoon.are_pans_over_by(self, time: Int) -> Bool {
  every turn in @turns { turn.cause == :spin or turn.end() <= time }
}

// Schedules a pan. However soon he wants it, the player gets full notice.
pub fn Afternoon.pan(
  edit self,
  to: Subject,
  sweep: Sweep,
  duration: TurnTime,
  wanted: Int,
) -> Turn {
  // It has to wait for his other pans, and end on its subject.
  proved require @are_pans_over_by(max(wanted, @now + notice))
  proved require faces(@last_heading() + sweep, to)

  turn = Turn { start: max(wanted, @now + notice), duration, sweep, cause: :pan(to) }
  prove every time: Int {
    if time >= turn.start and is_still(@turns, time) {
      (@turns.sum(it => it.swept(time)) - @last_heading()) % full_turn == 0
    }
  } by {
    spins_come_full_circle(@turns, time)
  }

  proof only_pans_change_his_aim(@turns, turn.end())
  @turns.push(turn)
  prove every time in 0..@now {
    mist_left(@summer, @turns, time) == mist_left(@summer, old @turns, time)
  }

  turn
}

// If all that's left to come is spins, the camera already points where it will end up.
proof fn spins_come_full_circle(turns: [Turn], time: Int) {
  require Int.min_value() <= time <= Int.max_value()
  require every turn in turns {
    turn.end() <= time or (time < turn.start and turn.sweep.abs() == full_turn)
  }

  claim (turns.sum(turn => turn.swept(time)) - turns.sum(turn => turn.sweep)) % full_turn == 0
}

// Between turns, and once they're all over, the camera points where his pans have left it.
proof fn only_pans_change_his_aim(turns: [Turn], time: Int) {
  require Int.min_value() <= time <= Int.max_value()
  require every turn in turns { turn.cause != :spin or turn.sweep.abs() == full_turn }
  claim if is_still(turns, time) {
    (turns.sum(turn => turn.swept(time)) - aim_by(turns, time)) % full_turn == 0
  }

  claim if turns.all(turn => turn.cause == :spin or turn.start < time) {
    (turns.sum(turn => turn.sweep) - aim_by(turns, time)) % full_turn == 0
  }
}
