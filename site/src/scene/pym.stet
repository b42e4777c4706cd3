// Models of Mr. Pym and his belongings. They're far larger than life, so that they can be seen.
import math { pi }
import ../solid/mesh { Facet, Mesh, ball, block, drum, joined, lathe, rod }
import ../solid/place { Place, Point, at, point }

pub const lens_height = 8.0

// He stands behind the tripod and a little to its left, so that the glacier can see his face.
pub const feet = point(-1.5, 0.8, -2.3)
pub const neck_height = 10.1
pub const crank = point(1.1, lens_height, -0.2)

pub const boat = joined([hull(), oar(-1), oar(1), block(2.6, 2.6, 2, 0.8).placed(at(0, 0.9, 6))])

pub const movie_camera = joined([
  rod(point(0, 7, 0), point(0, 0.8, 2.6), 0.18, 0.15, sides: 3),
  rod(point(0, 7, 0), point(2.2, 0.8, -1), 0.18, 0.15, sides: 3),
  rod(point(0, 7, 0), point(-2.2, 0.8, 0.6), 0.18, 0.15, sides: 3),
  block(1.8, 2.4, 3, 0.3).placed(at(0, lens_height - 1.2, 0.4)),
  lathe([(0, 0.5), (1.2, 0.5), (2.2, 1.15)], 6, 0.1).placed(at(0, lens_height, 1.9).tipped(pi / 2)),
  lathe([(2.2, 1.15), (2.4, 0)], 6, 1.3).placed(at(0, lens_height, 1.9).tipped(pi / 2)),
  drum(0.7, 1.25, 8, 0.14).placed(at(0.1, lens_height + 2.3, 1.7).rolled(pi / 2)),
  drum(0.7, 1.25, 8, 0.14).placed(at(0.1, lens_height + 2.3, -0.6).rolled(pi / 2)),
])

// The shaving mirror is on a bracket at the camera's right, with its glass to the rear.
pub const mirror_center = point(2.7, lens_height + 4.2, 1)

pub const mirror_bracket = joined([
  rod(point(0.8, lens_height + 0.8, 1), point(2.7, lens_height + 1.6, 1), 0.14, 0.15, sides: 3),
  rod(point(2.7, lens_height + 1.6, 1), point(2.7, lens_height + 2.8, 1), 0.14, 0.15, sides: 3),
])

pub const shining_mirror = joined([mirror_frame(), mirror_face(1.9, -1)])

// The close-up mostly sees its back, so the mist is on that too.
pub const misted_mirror = joined([mirror_frame(), mirror_face(0.6, -1), mirror_face(0.6, 1)])

// It's bunched in his hand. One corner flops over the mirror, so that his head can't hide it all.
pub const handkerchief = joined([
  ball(1.1, 1.6).roughened(0.2),
  cloth_corner(5.4).placed(Place {}.rolled(-0.35).tipped(0.7).turned(1.1)),
  cloth_corner(3.4).placed(Place {}.rolled(0.7).tipped(0.2).turned(-0.5)),
  cloth_corner(3).placed(Place {}.rolled(1.7).tipped(-0.5)),
])

pub const body = joined([
  rod(point(-0.7, 0, 0), point(-0.6, 3.4, 0), 0.55, 0.5),
  rod(point(0.7, 0, 0), point(0.6, 3.4, 0), 0.55, 0.5),
  lathe([(3, 0), (3, 1.9), (5.2, 1.75), (7.3, 1.45), (7.8, 0.8)], 7, 0.17),
  lathe([(7.5, 1.3), (8.3, 1.25), (8.4, 0)], 7, 1.1),
  rod(point(-0.3, 8, -1.4), point(-0.7, 5, -2.3), 0.45, 1.1),
  rod(point(-1.4, 7, 0), point(-1.6, 5.6, 1.8), 0.42, 0.17),
  rod(point(-1.6, 5.6, 1.8), point(0.4, 6.4, 2.4), 0.4, 0.17),
])

pub const head = joined([
  ball(1.7, 1.15, sides: 8),
  lathe([(0, 0.45), (1.2, 0)], 4, 0.9).placed(at(0, -0.1, 1.5).tipped(pi / 2)),
  rod(point(0, -0.55, 1.9), point(-1.6, -0.95, 1.6), 0.3, 0.05),
  rod(point(0, -0.55, 1.9), point(1.6, -0.95, 1.6), 0.3, 0.05),
])

pub const eye = ball(0.28, 0.02, sides: 4)
pub const brow = block(0.95, 0.2, 0.2, 0.02)
pub const mitten = ball(0.55, 1.1, sides: 4)

pub const hat = joined([
  lathe([(0, 0), (0, 2.3), (0.25, 1.5)], 8, 0.1),
  lathe([(0.25, 1.5), (0.65, 1.52)], 8, 0.6),
  lathe([(0.65, 1.52), (1.7, 1.3), (2.3, 0)], 8, 0.13),
])

fn mirror_frame() -> Mesh {
  drum(0.3, 1.5, 10, 0.2).placed(Place { origin: mirror_center }.moved(0, 0, -0.15).tipped(pi / 2))
}

// `side` is -1 for the glass, and 1 for the back.
fn mirror_face(tone: F64, side: F64) -> Mesh {
  place = Place { origin: mirror_center }.moved(0, 0, side * 0.25).tipped(side * pi / 2)
  lathe([(0, 1.25), (0.1, 0)], 10, tone).placed(place)
}

fn cloth_corner(length: F64) -> Mesh {
  lathe([(0, 0.5), (length * 0.55, 1.5), (length, 0)], 4, 1.5)
    .placed(Place {}.stretched(1, 1, 0.45))
}

fn oar(side: F64) -> Mesh {
  (handle, tip) = (point(side * 2.6, 3.6, 4), point(side * 10, 0.1, -1))
  joined([rod(handle, tip, 0.2, 0.85), rod(handle.mix(tip, 0.72), tip, 0.55, 0.85, sides: 3)])
}

fn hull() -> Mesh {
  // Each plank runs from one (height, breadth) to the next, up the outside and down the inside.
  strakes = [(-1.5, 0.7), (1.6, 0.95), (2.7, 1.0), (2.7, 0.9), (0.7, 0.8), (0.7, 0.4), (0.7, 0.01)]
  tones = [0.24, 1.0, 0.3, 0.62, 0.5, 0.5]
  var facets = List<Facet>()
  for level, tone in tones {
    (low, high) = (strakes[level], strakes[level + 1])
    for rib in 0..gunwale.size {
      corners: List<Point> = [
        on_rib(rib, low),
        on_rib(rib + 1, low),
        on_rib(rib + 1, high),
        on_rib(rib, high),
      ]
      facets.push(Facet { corners, tone })
    }
  }

  Mesh { facets }
}

const gunwale = [
  (0.0, 11.0), (3.2, 6.5), (4.6, 2.0), (4.6, -3.0), (3.2, -8.0), (-3.2, -8.0), (-4.6, -3.0),
  (-4.6, 2.0), (-3.2, 6.5),
]

fn on_rib(rib: Int, strake: (F64, F64)) -> Point {
  (x, z) = gunwale[rib % gunwale.size]
  (height, breadth) = strake
  point(x * breadth, height * (1 + z * z / 260), z * breadth)
}
