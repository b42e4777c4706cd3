// A tower's fall, and the wave that it raises.
import extra/space/integer
import ./compass { Spot, Time, full_turn }
import ./fjord { Tower, tower_distance }

// A wave takes this many milliseconds to travel a meter.
pub const wave_pace = 32

// It has died away by the time that it has gone this many meters.
pub const wave_range = 140

pub data Fall { tower: Tower, start: Time }

// When the last of the tower goes under, and its wave sets out.
pub fn Fall.end(self) -> Int { @start + @tower.fall_time }

pub fn Fall.is_under_way(self, time: Int) -> Bool { @start <= time < @end() }

// Where the middle of the tower meets the water.
pub fn Fall.splash(self) -> Spot {
  (north, east) = integer.from_polar(tower_distance - @tower.height / 2, @tower.bearing, full_turn)
  Spot { east, north }
}

// When the wave gets to a spot.
pub fn Fall.arrival(self, spot: Spot) -> Int {
  claim every time: Int { has_spread_to(self, spot, time) == (time >= result) }

  @end() + @splash().distance_to(spot) * wave_pace
}

// A wave that reached something `age` milliseconds ago.
pub data Hit { tower: Tower, age: Int }

// The waves that have reached a spot. This is all that a prop is ever told about waves.
pub fn hits(falls: [Fall], spot: Spot, time: Int) -> List<Hit> {
  claim every hit in result { hit.age >= 0 }

  // Each names its own tower and is as old as its own arrival, in the order that the towers fell.
  claim result == falls
    .filter(fall => has_spread_to(fall, spot, time))
    .map(fall => Hit { tower: fall.tower, age: time - fall.arrival(spot) })

  var found = List<Hit>()
  for fall in falls {
    age = time - fall.arrival(spot)
    if age >= 0 { found.push(Hit { tower: fall.tower, age }) }
  }

  found
}

// Whether the spot is inside the wave's ring, or less than a meter outside it.
spec fn has_spread_to(fall: Fall, spot: Spot, time: Int) -> Bool {
  (east, north) = (spot.east - fall.splash().east, spot.north - fall.splash().north)
  radius = (time - fall.end()) / wave_pace + 1
  time >= fall.end() and east * east + north * north < radius * radius
}
