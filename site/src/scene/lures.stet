// Poses the seal, the gull and the bell.
import math { pi }
import ../rules/afternoon { Still }
import ../rules/compass { sweep_between }
import ../rules/fall { Hit, hits }
import ../rules/fjord { Lure, lure_of }
import ../solid/curves { arch, in_seconds, jitter, noise, progress }
import ../solid/place { Place }
import ../solid/sketch { Owner, Sketch }
import ./menagerie
import ./survey { place_of, radians }
import ./water { afloat, droplet }

const excited_time = 3500

// A click on any part of a lure counts, so each part says whose it is.
pub const seal = Owner.lure(:seal)
const bell = Owner.lure(:bell)
const gull = Owner.lure(:gull)

fn waves_at(lure: Lure, still: Still) -> List<Hit> { hits(still.falls, lure.spot, still.time) }

// This is 1 as a pebble or a wave arrives, and dies away to 0.
fn excitement(lure: Lure, still: Still) -> F64 {
  pebbles = still.pebbles.filter(
    it => 0 <= still.time - it.landing() < excited_time and lure_of(it.target) == lure
  )
  ages = pebbles.map(it => still.time - it.landing()) + waves_at(lure, still).map(hit => hit.age)
  latest = ages.min() else return 0
  1 - progress(F64(latest), 0, F64(excited_time))
}

// The bearing on which a lure faces the boat.
fn toward_boat(lure: Lure) -> F64 { radians(lure.spot.bearing()) + pi }

fn seal_body(still: Still) -> Place {
  afloat(Lure.seal.spot, waves_at(:seal, still)).turned(toward_boat(:seal) - 1.15).moved(0, 1.3, 1)
}

pub fn seal_head(still: Still) -> Place {
  // It's a born performer, and looks into the lens whenever he pans to it.
  off_camera =
    F64(sweep_between(still.heading - still.boat_heading, Lure.seal.spot.bearing()).abs())
  sway = 1.05 - 1.5 * progress(off_camera, 0, 6000) + 0.2 * (in_seconds(still.time) * 0.9).sin()
  seal_body(still)
    .moved(0, 6.2, 1.4)
    .turned(sway)
    .tipped(-0.4 * excitement(:seal, still))
    .scaled(1.15)
}

pub fn draw_seal(edit sketch: Sketch, still: Still) {
  (body, head, seconds) = (seal_body(still), seal_head(still), in_seconds(still.time))
  soakings = waves_at(:seal, still).size
  light = if soakings > 0 { 0.3 } else { 1.0 }
  sketch.add(menagerie.floe, body.moved(0, -1.3, -1), owner: seal)
  sketch.add(menagerie.seal_body, body, owner: seal, light: light)
  sketch.add(menagerie.seal_head, head, owner: seal, light: light)
  sketch.add(menagerie.seal_face, head, owner: seal)

  clap = excitement(:seal, still) * (0.8 + 0.6 * (seconds * 15).sin())
  for side in [-1.0, 1.0] {
    shoulder = body.moved(side * 1.9, 2.4, 1.4).rolled(side * (2.2 - clap))
    sketch.add(menagerie.seal_flipper, shoulder, owner: seal, light: light)
  }

  for gift in menagerie.flotsam[..min(soakings, menagerie.flotsam.size)] {
    sketch.add(gift, head, owner: seal)
  }

  if soakings > 0 { draw_drips(edit sketch, body, seconds) }
}

fn draw_drips(edit sketch: Sketch, body: Place, seconds: F64) {
  for number in 0..9 {
    seed = F64(number)
    part = (seconds * 1.3 + noise(seed)).floor_mod(1)
    place = body.moved(0, 6 * (1 - part * part), 1.4)
      .turned(seed * 0.7)
      .moved(0, 0, 2.9 + 0.5 * jitter(seed + 9))
    sketch.add(droplet, place.stretched(0.22, 0.2 + 0.4 * part, 0.22), owner: seal)
  }
}

pub fn draw_bell(edit sketch: Sketch, still: Still) {
  buoy = afloat(Lure.bell.spot, waves_at(:bell, still)).turned(0.3)
  swing = 0.6 * excitement(:bell, still) * (in_seconds(still.time) * 9).sin()
  sketch.add(menagerie.buoy, buoy, owner: bell)
  sketch.add(menagerie.bell, buoy.moved(0, 9, 0).rolled(swing), owner: bell)
}

// It jumps for a pebble or a wave, though less with every course that it has eaten.
fn gull_feet(still: Still, courses: Int) -> Place {
  jump = 5 * arch(progress(excitement(:gull, still), 1, 0.65)) / F64(1 + courses)
  place_of(Lure.gull.spot).moved(0, 4.5 + jump, 0).turned(toward_boat(:gull) - 0.55).scaled(1.25)
}

fn gull_girth(courses: Int) -> F64 { 1 + 0.24 * F64(courses) }

pub fn gull_head(still: Still, courses: Int) -> Place {
  gull_feet(still, courses).moved(0, 2.2 + 3 * gull_girth(courses), 1.6)
}

pub fn draw_gull(edit sketch: Sketch, still: Still, courses: Int) {
  (feet, girth, seconds) = (gull_feet(still, courses), gull_girth(courses), in_seconds(still.time))
  middle = feet.moved(0, 1.6 + 1.5 * girth, 0)
  sketch.add(menagerie.rock, place_of(Lure.gull.spot), owner: gull)
  sketch.add(menagerie.gull_legs, feet, owner: gull)
  sketch.add(menagerie.gull_body, middle.stretched(girth, girth, girth.sqrt()), owner: gull)
  sketch.add(
    menagerie.gull_head,
    gull_head(still, courses).turned(0.4 * jitter(seconds.floor())),
    owner: gull,
  )

  flap = excitement(:gull, still) * (1.2 + 0.6 * (seconds * 17).sin())
  for side in [-1.0, 1.0] {
    shoulder = middle.moved(side * 1.6 * girth, 0.5, 1.1).tipped(flap * 0.7 - 1.7)
    sketch.add(menagerie.gull_wing, shoulder.rolled(side * flap * 0.7), owner: gull)
  }
}
