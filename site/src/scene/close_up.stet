// The round frame of Mr. Pym's close-up, which hides a corner of the player's view.
import ../layout { buttons_height }
import ../rules/fjord { Tower }
import ../solid/camera { Camera, Pixel, pixel }
import ./towers

// Its black rim reaches this far beyond its radius.
pub const rim_width = 6.0

const margin = 16.0

// Points up both sides of each tower. Those that have fallen count, so only circling moves the
// close-up.
const skyline = Tower.all.flat_map(tower => List.filled_by(18, step => {
  (side, rise) = (F64(step % 2) - 0.5, F64(step / 2) / 8)
  towers.foot(tower).moved(side * F64(tower.width), rise * F64(tower.height), 0).origin
}))

pub data CloseUp { center: Pixel, radius: F64 }

// It's at the top left, unless it would hide a tower there and the right is clearer.
pub fn CloseUp.new(camera: Camera) -> CloseUp {
  radius = min(camera.size.x * 0.17, camera.size.y * 0.19)
  inset = margin + radius
  left = CloseUp { center: pixel(inset, inset), radius }
  right = CloseUp { center: pixel(camera.size.x - inset, buttons_height + inset), radius }
  if left.clearance(camera) < min(margin, right.clearance(camera)) { right } else { left }
}

// How far it is from the nearest tower, which is negative if it hides some of that.
fn CloseUp.clearance(self, camera: Camera) -> F64 {
  var nearest = camera.size.length()
  for spot in skyline {
    nearest = min(nearest, (camera.project(spot) - @center).length())
  }

  nearest - @radius
}

pub fn CloseUp.covers(self, point: Pixel) -> Bool {
  (point - @center).length() <= @radius + rim_width
}
