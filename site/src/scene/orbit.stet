// The player's point of view, which circles the boat.
import ../rules/compass { Spot }
import ../solid/camera { Camera, Pixel, pixel }
import ../solid/curves { progress }
import ../solid/place { at }
import ./survey { from_boat, spot_under }

pub type Orbit { pub readonly angle: F64 = -0.3, tilt: F64 = 0.22, zoom: F64 = 1.0 }

pub fn Orbit.new() -> Orbit { Orbit {} }

// Follows a drag, in pixels, and a pinch.
pub fn Orbit.follow(edit self, across: F64, down: F64, scale: F64) {
  @angle += across * 0.006
  @tilt = (@tilt + down * 0.004).clamp(0.16, 1.0)
  @zoom = (@zoom * scale).clamp(0.7, 1.6)
}

// The water on the player's side of the boat, too close in for any lure to take the credit.
pub fn Orbit.near_water(self) -> Spot { spot_under(from_boat(@angle, -17)) }

pub fn Orbit.camera(self, size: Pixel) -> Camera {
  // It climbs as it leaves the mouth of the fjord, to see over the cliffs and then the towers.
  climb = progress(@angle.cos(), 0.9, -1)
  tilt = min(@tilt + 0.42 * climb, 1.2)
  place =
    at(0, 12, 14 + 20 * climb.sqrt()).turned(@angle).tipped(tilt).moved(0, 0, -122 - 50 * climb)
  focal_length = @zoom * min(size.y * (1.36 - 0.45 * climb), size.x * (1.08 - 0.25 * climb.sqrt()))
  Camera {
    place,
    size,
    center: pixel(size.x / 2, size.y * (0.55 - 0.12 * climb * climb)),
    focal_length,
  }
}
