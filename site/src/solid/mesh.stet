// Flat-faceted solids, and the few shapes that every model is built from.
import math { pi, tau }
import ./curves { jitter }
import ./place { Place, Point, point }

// Seen from outside, the corners run clockwise. The tone is from 0 for black to 1 for white.
pub data Facet { corners: List<Point>, tone: F64 }

pub data Mesh { facets: List<Facet> = [] }

pub fn Mesh.placed(self, place: Place) -> Mesh {
  Mesh {
    facets: @facets.map(facet => Facet {
      corners: facet.corners.map(it => place.locate(it)),
      tone: facet.tone,
    }),
  }
}

pub fn joined(parts: [Mesh]) -> Mesh { Mesh { facets: parts.flat_map(part => part.facets) } }

// Turns a profile about the upright axis. The profile is (height, radius) pairs, from the bottom
// up.
pub fn lathe(profile: [(F64, F64)], sides: Int, tone: F64) -> Mesh {
  var facets = List<Facet>()
  for level in 1..profile.size {
    (low, high) = (profile[level - 1], profile[level])
    for side in 0..sides {
      var corners: List<Point> = [on_ring(low, side, sides)]
      if low.1 > 0 { corners.push(on_ring(low, side + 1, sides)) }
      if high.1 > 0 { corners.push(on_ring(high, side + 1, sides)) }
      corners.push(on_ring(high, side, sides))
      facets.push(Facet { corners, tone })
    }
  }

  Mesh { facets }
}

fn on_ring(ring: (F64, F64), side: Int, sides: Int) -> Point {
  (height, radius) = ring
  angle = tau * (F64(side % sides) + 0.5) / F64(sides)
  point(radius * angle.sin(), height, radius * angle.cos())
}

pub fn ball(radius: F64, tone: F64, sides: Int = 6) -> Mesh {
  bands = (sides + 1) / 2
  profile = List.filled_by(bands + 1, band => {
    angle = pi * F64(band) / F64(bands)
    (-radius * angle.cos(), if band == bands { 0.0 } else { radius * angle.sin() })
  })

  lathe(profile, sides, tone)
}

// An upright prism with flat ends, which stands on the origin.
pub fn drum(height: F64, radius: F64, sides: Int, tone: F64) -> Mesh {
  var mesh = lathe([(0, radius), (height, radius)], sides, tone)
  top = List.filled_by(sides, side => on_ring((height, radius), side, sides))
  bottom = List.filled_by(sides, side => on_ring((0, radius), side, sides)).reversed()
  mesh.facets += [Facet { corners: top, tone }, Facet { corners: bottom, tone }]
  mesh
}

// A box that stands on the origin.
pub fn block(width: F64, height: F64, depth: F64, tone: F64) -> Mesh {
  drum(height, 0.5.sqrt(), 4, tone).placed(Place {}.stretched(width, 1, depth))
}

pub fn rod(from: Point, to: Point, radius: F64, tone: F64, sides: Int = 4) -> Mesh {
  span = to - from
  along =
    Place { origin: from }.turned(span.x.atan2(span.z)).tipped(span.xz().length().atan2(span.y))
  drum(span.length(), radius, sides, tone).placed(along)
}

// Breaks the facets into triangles, and nudges their corners. Corners that met still meet.
pub fn Mesh.roughened(self, amount: F64) -> Mesh {
  var facets = List<Facet>()
  for facet in @facets {
    corners = facet.corners.map(corner => nudged(corner, amount))
    for last in 2..corners.size {
      tone = facet.tone + 0.04 * jitter(F64(facets.size))
      facets.push(Facet { corners: [corners[0], corners[last - 1], corners[last]], tone })
    }
  }

  Mesh { facets }
}

// A corner on the waterline stays on it.
fn nudged(corner: Point, amount: F64) -> Point {
  seed = corner.dot(point(3.1, 5.7, 7.3)).round_to(2)
  lift = if corner.y == 0 { 0.0 } else { jitter(seed + 1) }
  corner + point(jitter(seed), lift, jitter(seed + 2)) * amount
}

// A sheet that faces up, if its columns run east and its rows run north.
pub fn sheet(columns: Int, rows: Int, tone: F64, corner: fn(Int, Int) -> Point) -> Mesh {
  var facets = List<Facet>()
  for x in 0..columns {
    for z in 0..rows {
      facets.push(Facet {
        corners: [corner(x, z), corner(x, z + 1), corner(x + 1, z + 1), corner(x + 1, z)],
        tone,
      })
    }
  }

  Mesh { facets }
}

// The direction that a facet with these corners faces.
pub fn normal(corners: [Point]) -> Point {
  (corners[1] - corners[0]).cross(corners[2] - corners[0]).normalize_or_zero()
}
