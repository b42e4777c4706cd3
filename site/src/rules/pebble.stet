// A pebble of ice, flicked to make him look somewhere else.
import ./compass { Spot, Time }

pub const flight_time = 900

pub data Pebble { target: Spot, start: Time }

pub fn Pebble.landing(self) -> Int { @start + flight_time }
