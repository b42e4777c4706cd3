// Places and directions, as seen from the cameraman's boat. The rules count in whole numbers, so
// that they can be proved: meters, milliseconds and hundredths of a degree.
import extra/space/integer

pub const degree = 100
pub const half_turn = 180 * degree
pub const full_turn = 360 * degree

pub type Meters = Int where -1000 <= it <= 1000

// An angle to turn through, which is negative if it's counterclockwise.
pub type Sweep = Int where -full_turn <= it <= full_turn

// The time since the afternoon began. Its limit of 30,000 years keeps sums from overflowing.
pub type Time = Int where 0 <= it <= 1_000_000_000_000_000

// A place on the water, measured from the boat.
pub data Spot { east: Meters, north: Meters }

pub const boat = Spot { east: 0, north: 0 }

// Bearings run clockwise from north.
pub fn Spot.bearing(self) -> Int { integer.angle(@north, @east, full_turn) }

// Rounded down to the meter.
pub fn Spot.distance_to(self, other: Spot) -> Int {
  integer.length(other.east - @east, other.north - @north)
}

// The shorter way round from one bearing to another.
pub fn sweep_between(from: Int, to: Int) -> Sweep {
  claim -half_turn <= result < half_turn
  claim (from + result - to) % full_turn == 0

  (to % full_turn - from % full_turn + half_turn).floor_mod(full_turn) - half_turn
}
