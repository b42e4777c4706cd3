// Models of the lures, and of what the waves bring them.
import math { pi, tau }
import ../solid/mesh { Mesh, ball, block, drum, joined, lathe, rod }
import ../solid/place { Place, at, point }

pub const floe =
  lathe([(-2, 7.6), (1.2, 7.4), (1.25, 4.8), (1.3, 2.4), (1.3, 0)], 8, 1).roughened(0.25)

pub const seal_body = joined([
  lathe([(0, 0), (1.5, 0.9), (4, 1.9), (6.5, 2.2), (8, 0)], 6, 0.8)
    .placed(at(0, 1.9, -6.5).tipped(pi / 2)),
  lathe([(0, 1.9), (1.8, 2.3), (3.6, 1.7), (5.2, 1.25)], 7, 0.8)
    .placed(at(0, 0.3, 0.6).tipped(0.12)),
  flipper(0.7).placed(at(0, 1.8, -5.8).tipped(-0.8).rolled(0.6)),
  flipper(0.7).placed(at(0, 1.8, -5.8).tipped(-0.8).rolled(-0.6)),
])

pub const seal_flipper = flipper(0.62)
pub const seal_head = joined([ball(1.7, 0.8, sides: 8), ball(0.9, 1).placed(at(0, -0.4, 1.6))])

pub const seal_face =
  joined([ball(0.38, 0.03, sides: 4).placed(at(0, -0.05, 2.45)), cheek(-1), cheek(1)])

// Each wave leaves the seal with the next of these.
pub const flotsam: List<Mesh> = [
  joined([-2.6, -1.9, -1.1, 1.2, 2.0, 2.9].map(angle => seaweed().placed(Place {}.turned(angle)))),
  starfish().placed(at(0.3, -3.6, 2.1).tipped(1.3).scaled(0.8)),
  fish().placed(at(0, -1.75, 2.3).scaled(0.8)),
]

pub const rock = lathe([(0, 5), (2.2, 4), (4.4, 2.6), (4.8, 0)], 6, 0.3).roughened(0.5)
pub const gull_legs = joined([-0.6, 0.6].map(x => rod(point(x, 0, 0), point(x, 2, 0), 0.14, 0.7)))

pub const gull_body = lathe([(-3.6, 0), (-1.4, 1.3), (0.2, 1.6), (1.5, 1.1), (2.1, 0)], 7, 1.25)
  .placed(Place {}.tipped(1.3))

pub const gull_wing =
  lathe([(0, 0), (1.6, 1.2), (5, 0)], 4, 0.5).placed(Place {}.stretched(0.25, 1, 1))

pub const gull_head = joined([
  ball(1.1, 1.25),
  lathe([(0, 0.45), (2, 0)], 4, 0.45).placed(at(0, -0.1, 0.9).tipped(1.65)),
  ball(0.22, 0.02, sides: 4).placed(at(-0.8, 0.3, 0.6)),
  ball(0.22, 0.02, sides: 4).placed(at(0.8, 0.3, 0.6)),
])

pub const buoy = joined([
  lathe([(-2, 2.6), (0.8, 3.4)], 8, 0.16),
  lathe([(0.8, 3.4), (1.7, 3.1), (2, 0)], 8, 1.05),
  rod(point(-2.6, 1.8, 0), point(-1.7, 9, 0), 0.25, 0.14),
  rod(point(2.6, 1.8, 0), point(1.7, 9, 0), 0.25, 0.14),
  lathe([(9, 0), (9, 2.6), (10.8, 0)], 6, 0.2),
])

pub const bell = joined([
  lathe([(-3.4, 0), (-3.6, 1.8), (-2.7, 1.15), (-1, 0.9), (0, 0)], 7, 1.1),
  ball(0.45, 0.1, sides: 4).placed(at(0, -4, 0)),
])

// Mr. Pym's lunch, which has a course for each wave.
pub const lunch: List<Mesh> = [
  sandwich(), sausages(), drum(1.5, 2.2, 3, 1.1), fish(), pie(), ham(), cake(),
]

fn flipper(tone: F64) -> Mesh {
  lathe([(0, 0.4), (2.2, 1.2), (3.3, 0)], 4, tone).placed(Place {}.stretched(0.45, 1, 1))
}

fn cheek(side: F64) -> Mesh {
  joined([
    ball(0.5, 1.4).placed(at(side * 0.8, 0.6, 1.3)),
    ball(0.3, 0.02, sides: 4).placed(at(side * 0.88, 0.6, 1.72)),
    rod(point(side * 0.6, -0.4, 2.2), point(side * 2.4, -0.1, 2.3), 0.06, 1.4, sides: 3),
    rod(point(side * 0.6, -0.6, 2.2), point(side * 2.3, -1, 2.3), 0.06, 1.4, sides: 3),
  ])
}

fn seaweed() -> Mesh {
  (top, temple, tip) = (point(0, 1.95, 0), point(0, 1.1, 1.7), point(0.3, -1.9, 2.1))
  joined([rod(top, temple, 0.45, 0.7, sides: 3), rod(temple, tip, 0.35, 0.7, sides: 3)])
}

fn starfish() -> Mesh {
  arm = lathe([(0, 0.55), (1.6, 0)], 3, 1.3)
  joined(
    List.filled_by(5, number => arm.placed(Place {}.turned(tau * F64(number) / 5).tipped(1.5)))
  )
}

fn fish() -> Mesh {
  profile = [(-2.8, 0.0), (-2.8, 1.1), (-1.6, 0.2), (0.6, 1.1), (2.6, 0.0)]
  lathe(profile, 4, 1.15).placed(at(0, 0.7, 0).stretched(1, 1, 0.4).rolled(pi / 2))
}

fn sandwich() -> Mesh {
  slice = block(3.2, 0.6, 3.2, 1.25)
  joined([slice, block(3.6, 0.5, 3.6, 0.25).placed(at(0, 0.6, 0)), slice.placed(at(0, 1.1, 0))])
}

fn sausages() -> Mesh {
  joined([-1.0, 0.0, 1.0].map(link => {
    ball(0.7, 0.9)
      .placed(at(link * 2.2, 1.3 - link.abs() * 0.7, 0).rolled(link * 0.6).stretched(1.9, 1, 1))
  }))
}

fn pie() -> Mesh {
  lathe([(0, 0), (0, 1.7), (1, 2.4), (1.1, 1.8), (1.7, 0)], 8, 1.05)
}

fn ham() -> Mesh {
  joined([
    ball(1.6, 0.6).placed(at(0, 1.4, 0)),
    rod(point(1, 1.8, 0), point(3.2, 2.8, 0), 0.4, 1.3),
  ])
}

fn cake() -> Mesh {
  joined(
    [0.0, 1.0, 2.0].map(tier => drum(1.2, 2.3 - 0.7 * tier, 7, 1.25).placed(at(0, 1.2 * tier, 0)))
  )
}
