// What each wave does to Mr. Pym's hat and his lunch.
import math { tau }
import ../rules/afternoon { Still }
import ../rules/compass { boat }
import ../rules/fall { Hit, hits }
import ../solid/curves { arch, progress }
import ../solid/place { Place, point }
import ../solid/sketch { Sketch }
import ./boatman
import ./lures
import ./menagerie
import ./pym

const hat_flight = 1700
const lunch_flight = 1900

// This wave gives his hat to the seal. Luckily he wears a smaller one under it.
const hat_thief = 4

fn waves_at_boat(still: Still) -> List<Hit> { hits(still.falls, boat, still.time) }

pub fn courses_eaten(still: Still) -> Int {
  waves_at_boat(still).count(hit => hit.age >= lunch_flight)
}

pub fn has_seal_got_hat(still: Still) -> Bool {
  waves_at_boat(still).count(hit => hit.age >= hat_flight) >= hat_thief
}

pub fn hat_on_seal(still: Still) -> Place {
  lures.seal_head(still).moved(0, 1.7, -0.2).rolled(0.2).scaled(0.85)
}

pub fn draw_hats(edit sketch: Sketch, still: Still) {
  waves = waves_at_boat(still)
  crown = boatman.crown(still)
  var worn = copy crown
  if waves.get(hat_thief - 1) is some(hit) {
    if has_seal_got_hat(still) {
      sketch.add(pym.hat, hat_on_seal(still), owner: lures.seal)
    } else {
      sketch.add(pym.hat, thrown(crown, hat_on_seal(still), 16, hit.age, hat_flight))
    }

    worn = crown.moved(0, 0.25, 0).scaled(0.5)
  }

  if waves.last() is some(hit) and waves.size != hat_thief {
    worn = thrown(worn, worn, 3 + F64(hit.tower.height) / 6, hit.age, hat_flight)
  }

  sketch.add(pym.hat, worn)
}

// He lays out the next course as soon as the last has gone.
pub fn draw_lunch(edit sketch: Sketch, still: Still) {
  waves = waves_at_boat(still)
  hamper = boatman.deck(still).moved(0, 3.6, 6)
  eaten = courses_eaten(still)
  beak = lures.gull_head(still, eaten).moved(0, -0.6, 2)
  for number, course in menagerie.lunch {
    match waves.get(number) {
      some(hit) if hit.age < lunch_flight =>
        sketch.add(course, thrown(hamper.scaled(1.2), beak, 20, hit.age, lunch_flight))
      none if number == eaten => sketch.add(course, hamper.scaled(0.8))
      else => continue
    }
  }
}

// Something that turns one somersault on its way from one place to another.
fn thrown(from: Place, to: Place, height: F64, age: Int, flight: Int) -> Place {
  if age >= flight { return to }
  part = progress(F64(age), 0, F64(flight))
  origin = from.origin.mix(to.origin, part) + point(0, height * arch(part), 0)
  Place { ..from, origin }.tipped(tau * part)
}
