// What disturbs the water: pebbles and their ripples, and splashes and their waves.
import math { tau }
import ../rules/afternoon { Still }
import ../rules/compass { Spot }
import ../rules/fall { Fall, Hit, wave_pace, wave_range }
import ../rules/fjord { Tower, is_water }
import ../rules/pebble { Pebble }
import ../solid/curves { arch, in_seconds, jitter, noise, progress }
import ../solid/mesh { Facet, Mesh, ball, lathe }
import ../solid/place { Place, Point, point }
import ../solid/sketch { Sketch }
import ./survey { from_boat, place_of, spot_under }
import ./towers

pub const droplet = ball(1, 1.35, sides: 4)
const plume = lathe([(0, 1), (0.45, 0.6), (1, 0)], 5, 1.3).roughened(0.08)
const pebble_source = point(0, 20, 104)
const wave_segments = 56

pub fn draw(edit sketch: Sketch, still: Still) {
  for pebble in still.pebbles { draw_pebble(edit sketch, pebble, still.time) }
  for fall in still.falls {
    draw_splash(edit sketch, fall, still.time)
    sketch.add(wave(fall, still.time), Place {})
  }
}

// Where something that floats at a spot is, given the waves that have reached it.
pub fn afloat(spot: Spot, waves: [Hit]) -> Place {
  var place = place_of(spot)
  for hit in waves {
    age = in_seconds(hit.age)
    swell = crest_height(hit.tower) * (1 - progress(age, 0, 2.4)).powi(3)
    place = place.moved(0, swell * (age * 6).sin().abs(), 0).tipped(-0.06 * swell * (age * 9).sin())
  }

  place
}

fn crest_height(tower: Tower) -> F64 { 2.5 + F64(tower.height) / 16 }

// The wave's leading edge is exactly as far out as the rules say.
fn wave(fall: Fall, time: Int) -> Mesh {
  radius = F64(time - fall.end()) / F64(wave_pace)
  var ring = Mesh {}
  if radius <= 0 or radius >= F64(wave_range) { return ring }

  center = place_of(fall.splash()).origin
  height =
    crest_height(fall.tower) * progress(radius, 0, 10) * progress(radius, F64(wave_range), 100)
  for segment in 0..wave_segments {
    left = cross_section(center, radius, height, segment)
    right = cross_section(center, radius, height, (segment + 1) % wave_segments)
    if not is_water(spot_under(left[2])) { continue }
    for band, tone in [0.62, 1.35, 1.1, 0.55] {
      ring.facets.push(Facet { corners: [left[band], right[band], right[band + 1]], tone })
      ring.facets.push(Facet {
        corners: [left[band], right[band + 1], left[band + 1]],
        tone: tone * 0.92,
      })
    }
  }

  ring
}

// Five points across the wave, from its leading edge over its crest to its back.
fn cross_section(center: Point, radius: F64, height: F64, segment: Int) -> List<Point> {
  outward = from_boat(tau * F64(segment) / F64(wave_segments), 1)
  peak = height * (0.8 + 0.35 * noise(F64(segment)))
  [(0.0, 0.0), (2.0, 0.62), (3.5, 1.0), (6.0, 0.7), (14.0, 0.0)].map(((behind, rise)) => {
    center + outward * max(radius - behind, 0.0) + point(0, rise * peak, 0)
  })
}

// The spray goes up along the length of the tower, as it goes under.
fn draw_splash(edit sketch: Sketch, fall: Fall, time: Int) {
  age = in_seconds(time - fall.end())
  if age <= 0 or age >= 2 { return }
  (foot, length, width) = (towers.foot(fall.tower), F64(fall.tower.height), F64(fall.tower.width))
  for number in 0..16 {
    seed = F64(number)
    part = progress(age, 0.1 * noise(seed + 50), 1.3 + 0.7 * noise(seed))
    if part <= 0 or part >= 1 { continue }
    side = jitter(seed + 90)
    base = foot.moved(side * width * 0.7, 0, length * seed / 18).rolled(side * (0.2 + 0.5 * part))
    height = length * (0.3 + 0.45 * noise(seed + 20)) * arch(part)
    sketch.add(plume, base.stretched(3 + 4 * part, height, 3 + 4 * part))
    sketch.add(
      droplet,
      base.moved(side * 14 * part, height * 1.3, 0).tipped(age * 5).scaled(1.6 - part),
    )
    sketch.add(droplet, base.moved(-side * 9 * part, height * 1.12, 9 * part).rolled(age * 7))
  }
}

fn draw_pebble(edit sketch: Sketch, pebble: Pebble, time: Int) {
  target = place_of(pebble.target)
  age = in_seconds(time - pebble.landing())
  if age < 0 {
    part = progress(F64(time), F64(pebble.start), F64(pebble.landing()))
    origin = pebble_source.mix(target.origin, part) + point(0, 38 * arch(part), 0)
    sketch.add(droplet, Place { origin }.tipped(part * 14).scaled(1.5))
  } else if age < 1.8 {
    if age < 0.6 {
      sketch.add(plume, target.stretched(1.3, 7 * arch(age / 0.6), 1.3))
    }

    for speed in [5.0, 9.0] {
      draw_ripple(edit sketch, target.origin, 1 + age * speed, 1 - age / 1.8)
    }
  }
}

fn draw_ripple(edit sketch: Sketch, center: Point, radius: F64, opacity: F64) {
  for step in 0..14 {
    (from, to) = (from_boat(tau * F64(step) / 14, 1), from_boat(tau * F64(step + 1) / 14, 1))
    band = [from * radius, from * (radius + 0.6), to * (radius + 0.6), to * radius]
    sketch.add_flat(band.map(corner => center + corner), 1, opacity)
  }
}
