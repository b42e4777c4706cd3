// The round frame of Mr. Pym's close-up, which hides a corner of the player's view.
import ../solid/camera { Pixel, pixel }

// Its black rim reaches this far beyond its radius.
pub const rim_width = 6.0

const margin = 16.0

pub data Iris { center: Pixel, radius: F64 }

// Where it is in a picture of this size.
pub fn Iris.new(size: Pixel) -> Iris {
  radius = min(size.x * 0.17, size.y * 0.19)
  Iris { center: pixel(margin + radius, margin + radius), radius }
}

pub fn Iris.covers(self, point: Pixel) -> Bool { (point - @center).length() <= @radius + rim_width }
