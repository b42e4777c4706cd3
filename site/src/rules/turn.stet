// A swing of the camera. Where it points at any time is the sum of all its turns so far.
import ./compass { Sweep, Time, full_turn }
import ./fjord { Lure, glacier_bearing }

// Every turn is signaled for this long before it starts.
pub const notice = 1000

// What he turns to look at.
pub type Subject = glacier | lure(Lure) | ripple

// Either he pans on purpose, or a wave spins his boat with him in it.
pub type Cause = pan(Subject) | spin

pub type TurnTime = Int where 1 <= it <= 5000

pub data Turn { start: Time, duration: TurnTime, sweep: Sweep, cause: Cause }

pub fn Turn.end(self) -> Int { @start + @duration }

// How far it has got by this time. It starts and stops gently.
pub fn Turn.swept(self, time: Int) -> Int {
  claim if time <= @start { result == 0 }
  claim if time >= @start + @duration { result == @sweep }

  // It never swings the wrong way, or past the goal that was signaled.
  claim min(0, @sweep) <= result <= max(0, @sweep)

  if time <= @start { return 0 }
  if time >= @end() { return @sweep }
  thousandths = (time - @start) * 1000 / @duration
  prove 0 <= thousandths < 1000

  @sweep * (thousandths * thousandths * (3000 - 2 * thousandths)) / 1_000_000_000
}

// What it adds to his heading for good, if it starts before this time. A spin only brings him back.
pub fn Turn.change_of_aim(self, time: Int) -> Int {
  if @cause != :spin and @start < time { @sweep } else { 0 }
}

// Whether the player is being shown this turn, as a warning or because it's under way.
pub fn Turn.is_signaled(self, time: Int) -> Bool { @start - notice <= time < @end() }

pub fn heading(turns: [Turn], time: Int) -> Int { turns.sum(turn => turn.swept(time)) }

// Whether a lens with this heading points straight at the subject. Only the glacier is due north,
// only a lure is on that lure's bearing, and a ripple may be anywhere else.
pub spec fn faces(heading: Int, subject: Subject) -> Bool {
  faces_glacier(heading) == (subject == :glacier)
    and every lure: Lure { faces_lure(heading, lure) == (subject == :lure(lure)) }
}

pub spec fn faces_lure(heading: Int, lure: Lure) -> Bool {
  (heading - lure.spot.bearing()) % full_turn == 0
}

pub spec fn faces_glacier(heading: Int) -> Bool { (heading - glacier_bearing) % full_turn == 0 }

pub spec fn is_still(turns: [Turn], time: Int) -> Bool {
  every turn in turns { not (turn.start <= time < turn.end()) }
}

pub spec fn latest_subject(turns: [Turn], time: Int) -> Subject {
  latest = turns.last_where(turn => turn.cause != :spin and turn.start <= time)
  if latest?.cause is some(:pan(subject)) { subject } else { :glacier }
}
