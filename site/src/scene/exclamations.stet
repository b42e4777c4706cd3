// Words that hang in the player's view: the noises of a silent picture, and hints for the first
// summer's first tower.
import ../rules/compass { Spot }
import ../rules/countdown { next_turn }
import ../rules/fjord { Lure, Tower, lure_of }
import ../rules/shoot { Shoot }
import ../solid/camera { Camera, Pixel, pixel }
import ../solid/place { Point }
import ./survey { place_of }
import ./towers

pub data Exclamation { words: Text, above: Point }

// Where to write it, in letters this high. If its place is in the picture, so are all its words.
pub fn Exclamation.center(self, camera: Camera, height: F64) -> Pixel {
  spot = camera.project(@above)
  if not (0 <= spot.x <= camera.size.x) { return spot }
  half_width = 0.26 * height * F64(@words.size)
  pixel(min(max(spot.x, half_width), camera.size.x - half_width), spot.y)
}

const lifetime = 1100

table noise_of(lure: Lure?) -> Str {
  some(:seal) => "Arf!"
  some(:gull) => "Awk!"
  some(:bell) => "Dong!"
  none        => "plip"
}

pub fn all(shoot: Shoot) -> List<Exclamation> {
  afternoon = shoot.afternoon
  var found = List<Exclamation>()
  if afternoon.pebbles.last() is some(pebble) and is_fresh(pebble.landing(), afternoon.now) {
    lure = lure_of(pebble.target)
    above = if lure is some(it) { over(it.spot, 15) } else { over(pebble.target, 9) }
    found.push(Exclamation { words: noise_of(lure), above })
  }

  if afternoon.shaves.last() is some(shave) and is_fresh(shave.time, afternoon.now) {
    // If the next tower has been caught, its words are at the usual height.
    is_crowded = afternoon.sightings.any(it => it.fall.start > shave.fall.start)
    above = over(shave.fall.splash(), if is_crowded { 30.0 } else { 48.0 })
    found.push(Exclamation { words: "Close shave!", above })
  }

  if afternoon.falls.last() is some(fall) {
    is_plain_miss =
      not afternoon.was_caught(fall.tower) and not afternoon.was_close_shave(fall.tower)
    if is_fresh(fall.end(), afternoon.now) and is_plain_miss {
      found.push(Exclamation { words: "Unseen!", above: over(fall.splash(), 48) })
    } else if afternoon.now < fall.end() + lifetime and afternoon.was_caught(fall.tower) {
      found.push(Exclamation { words: "Caught on film!", above: over(fall.splash(), 48) })
    }
  } else if afternoon.summer == :first and hint(shoot) is some(words) {
    found.push(words)
  }

  found
}

// There's none until he has settled, with no pebble on its way to move him.
fn hint(shoot: Shoot) -> Exclamation? {
  now = shoot.afternoon.now
  if not shoot.can_flick() or not shoot.afternoon.signals().is_empty() { return none }
  if shoot.afternoon.still(now).shows_a_tower() {
    return Exclamation { words: "Click the seal", above: over(Lure.seal.spot, 13) }
  }

  time_left = (try next_turn(shoot)).start - now
  if Tower.all.any(tower => tower.fall_time > time_left) { return none }
  Exclamation { words: "Now! Click a tower", above: towers.foot(:cathedral).moved(0, 26, 0).origin }
}

fn is_fresh(time: Int, now: Int) -> Bool { time <= now < time + lifetime }

fn over(spot: Spot, height: F64) -> Point { place_of(spot).moved(0, height, 0).origin }
