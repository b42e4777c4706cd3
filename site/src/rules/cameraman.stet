// The cameraman's mind. He can only ask the afternoon for a pan, so whatever he gets up to here,
// the player is warned.
import ./afternoon { Afternoon, spin_time }
import ./compass { Spot, boat, degree, full_turn, sweep_between }
import ./fall { Fall }
import ./fjord { Lure, glacier_bearing, lure_of }
import ./turn { Subject, faces, notice }

// He holds each shot for at least this long, even if another pebble has landed.
pub const shortest_shot = 700

const ripple_charm = 2600
const least_patience = 1600
const lost_to_repetition = 1000
const lost_to_suspicion = 350
const feint_time = 1100
const lingers_after_spin = 1700

// In a feint he glances at a pebble, whips back to the glacier, and only then takes a proper look.
type Feint = unplanned | planned | under_way(Spot)

pub type Cameraman {
  // What he faces, or will once his pans are over.
  pub readonly subject: Subject = :glacier,
  // When he'll start to turn back, if that isn't the glacier.
  pub readonly bored_at: Int = 0,
  // How many times he has found the glacier smaller than he left it.
  pub readonly suspicion: Int = 0,
  aim: Int = glacier_bearing,
  settled_at: Int = 0,
  past_subjects: List<Subject> = [],
  feint: Feint = :unplanned,
  has_lingered: Bool = false,
}
  // Whatever else he looks at, he has to turn away from the glacier, and later back.
  claim (@subject == :glacier) == (@aim == glacier_bearing) and 0 <= @aim < full_turn
  claim if @feint is :under_way(target) { sight_at(target).0 != :glacier }

pub fn Cameraman.new() -> Cameraman { Cameraman {} }

pub fn Cameraman.is_planning_feint(self) -> Bool { @feint == :planned }

pub fn Cameraman.is_feinting(self) -> Bool { @feint is :under_way(_) }

// The next pan that he has in mind but hasn't yet asked for: when it will start, and to what.
pub fn Cameraman.intention(self, now: Int) -> (Int, Subject)? {
  if @subject != :glacier { return (@bored_at, Subject.glacier) }
  :under_way(target) = @feint else return none
  (max(now, @settled_at) + notice, sight_at(target).0)
}

// Nothing holds up the pan that he has in mind: there's time to signal it, and to finish his shot.
pub spec fn Cameraman.is_on_schedule(self, afternoon: Afternoon) -> Bool {
  if @subject != :glacier {
    afternoon.now + notice <= @bored_at and @settled_at + shortest_shot <= @bored_at
  } else if @is_feinting() {
    afternoon.now <= @settled_at and any turn in afternoon.turns { turn.end() == @settled_at }
  }
}

// The record agrees with him about where and when his pans end.
pub spec fn Cameraman.knows_his_aim(self, afternoon: Afternoon) -> Bool {
  (afternoon.last_heading() - @aim) % full_turn == 0 and afternoon.are_pans_over_by(@settled_at)
}

// How long he would give this subject, if he took a proper look at it now.
pub fn Cameraman.patience(self, subject: Subject) -> Int {
  charm = if subject is :lure(lure) { lure.charm } else { ripple_charm }
  repeats = @past_subjects.count(past => past == subject)
  max(least_patience, charm - repeats * lost_to_repetition - @suspicion * lost_to_suspicion)
}

// What a pebble at this spot makes him look at, and its bearing.
fn sight_at(target: Spot) -> (Subject, Int) {
  claim faces(result.1, result.0) and 0 <= result.1 < full_turn

  // No lure is in line with another.
  prove every lure: Lure {
    every other: Lure { lure == other or lure.spot.bearing() != other.spot.bearing() }
  }

  (subject, bearing) = match lure_of(target) {
    some(lure) => (Subject.lure(lure), lure.spot.bearing())
    none => (Subject.ripple, target.bearing())
  }

  (if bearing == glacier_bearing { :glacier } else { subject }, bearing)
}

pub fn Cameraman.hear_pebble(edit self, edit afternoon: Afternoon, target: Spot) {
  proved require @knows_his_aim(afternoon)
  claim @knows_his_aim(afternoon)

  (subject, bearing) = sight_at(target)
  if subject == :glacier {
    // A feint goes on until he has begun to turn for his second look.
    is_in_feint = @is_feinting() or afternoon.is_look_owed()
    if not is_in_feint { @turn_to(edit afternoon, subject, bearing) }
    return
  }

  @turn_to(edit afternoon, subject, bearing)

  shot_start = max(afternoon.now, @settled_at)
  if @is_planning_feint() {
    @feint = :under_way(target)
    @bored_at = shot_start + feint_time
  } else {
    @feint = :unplanned
    @bored_at = max(@bored_at, shot_start + @patience(@subject))
    @past_subjects.push(@subject)
  }
}

// He takes a crash behind him for thunder, and wants to film how the lure takes it. That keeps him
// there until the wave has passed, though only once in a shot.
pub fn Cameraman.miss_fall(edit self, fall: Fall) {
  if @subject is not :lure(_) or @has_lingered or @is_feinting() { return }
  @has_lingered = true
  @bored_at = max(@bored_at, fall.arrival(boat) + spin_time + lingers_after_spin)
}

pub fn Cameraman.grow_suspicious(edit self) {
  @suspicion += 1
  if @suspicion is 3 | 5 { @feint = :planned }
}

pub fn Cameraman.think(edit self, edit afternoon: Afternoon) {
  proved require @knows_his_aim(afternoon)
  claim @knows_his_aim(afternoon)

  if @subject != :glacier {
    if afternoon.now >= @bored_at - notice { @turn_to(edit afternoon, :glacier, glacier_bearing) }
  } else if @feint is :under_way(target) and afternoon.now >= @settled_at {
    @hear_pebble(edit afternoon, target)
  }
}

fn Cameraman.turn_to(edit self, edit afternoon: Afternoon, subject: Subject, bearing: Int) {
  proved require @knows_his_aim(afternoon) and faces(bearing, subject)
  proved require 0 <= bearing < full_turn
  claim @knows_his_aim(afternoon)

  @subject = subject
  sweep = sweep_between(@aim, bearing)
  if sweep == 0 { return }

  duration = 500 + 5 * sweep.abs() / degree
  @settled_at = afternoon.pan(subject, sweep, duration, @settled_at + shortest_shot).end()
  @aim = bearing
  @bored_at = 0
  @has_lingered = false
}
