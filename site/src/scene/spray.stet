// How a misted shaving mirror looks.
import math { pi }
import ../solid/camera { Camera, Pixel }
import ../solid/curves { jitter, mix, noise }
import ../solid/mesh { joined, lathe }
import ../solid/place { Place, Point, point }
import ../solid/sketch { Sketch }
import ./pym

const fog_tone = 0.56
const drops_on_glass = 7

// The corners of a drop whose round end has a radius of 1, starting from its tip.
const teardrop = [point(0, 2.3, 0)] + List.filled_by(7, step => {
  angle = pi * (F64(step) + 2) / 5
  point(angle.sin(), angle.cos(), 0)
})

// It's dark underneath, so that it shows against both the sky and the sea.
const drip = joined([
  lathe([(-1, 0), (-0.6, 0.8), (-0.1, 1)], 5, 0.2),
  lathe([(-0.1, 1), (0.5, 0.8), (2.2, 0)], 5, 1.6),
])

// They spread out as they fall, so that he can't hide them all.
const drifts = [
  point(0.3, 0, 0), point(1, 0, 1), point(1.1, 0, -1.2), point(1.2, 0, 0), point(-0.5, 0, 1.4),
]

// Drips swell on the mirror, and fall to the deck.
pub fn draw_drips(edit sketch: Sketch, tripod: Place, seconds: F64) {
  for number, drift in drifts {
    part = (seconds * 1.1 + F64(number) / F64(drifts.size)).floor_mod(1)
    spot = pym.mirror_center + drift * (0.8 + 2.6 * part.sqrt()) - point(0, 1 + 9 * part * part, 0)
    sketch.add(drip, Place { origin: tripod.locate(spot) }.scaled(min(0.35 + part, 0.6)))
  }
}

// The glass as his film shows it: a blank gray, with drops running down.
pub fn fogged_glass(size: Pixel, seconds: F64) -> Sketch {
  // At the pane, the picture reaches 1 to each side of its middle, and `top` above it.
  var sketch = Sketch(Camera { place: Place {}, size, center: size / 2, focal_length: size.x })
  (pane, top) = (Place {}.moved(0, 0, 2), size.y / size.x)
  add_smear(edit sketch, pane, upright_strip(2, -2, 2), fog_tone)

  for number in 0..drops_on_glass {
    seed = F64(number)
    runs = seconds * (0.3 + 0.2 * noise(seed)) + seed * 0.382
    across = (2 * seed + 1 + 0.3 * jitter(runs.floor() + 9 * seed)) / F64(drops_on_glass) - 1
    height = mix(top + 0.15, -top - 0.7, runs.floor_mod(1))
    drop = pane.moved(across, height, 0).scaled(0.065 + 0.025 * noise(seed + 0.5))
    add_smear(edit sketch, drop, upright_strip(0.3, 0, 7), fog_tone - 0.12)
    add_smear(edit sketch, drop.moved(0, -0.1, 0).scaled(1.3), teardrop, 0.2)
    add_smear(edit sketch, drop, teardrop, 0.95)
  }

  sketch
}

fn upright_strip(half_width: F64, bottom: F64, top: F64) -> List<Point> {
  [(-1.0, bottom), (-1.0, top), (1.0, top), (1.0, bottom)].map(((side, height)) => {
    point(side * half_width, height, 0)
  })
}

fn add_smear(edit sketch: Sketch, place: Place, corners: [Point], tone: F64) {
  sketch.add_flat(corners.map(corner => place.locate(corner)), tone, 1)
}
