// The parts of the fjord that nothing disturbs: the mountains, the ice field, the sky and the sea.
import math { tau }
import ../rules/fjord { half_breadth }
import ../solid/curves { jitter, noise, progress }
import ../solid/mesh { Mesh, ball, joined, lathe, sheet }
import ../solid/place { Place, Point, at, point }
import ../solid/sketch { Sketch }

const land = joined([wall(-1), wall(1), ice_field(), far_peaks()])
const clouds = joined(List.filled_by(11, number => cloud(F64(number))))
const sea = sheet(9, 17, 0.5, (x, z) => sea_corner(F64(x), F64(z))).roughened(6)

pub fn draw(edit sketch: Sketch, seconds: F64) {
  for number, facet in sea.facets {
    glint = (seconds * 0.8 + tau * noise(F64(number))).sin()
    sketch.add_flat(facet.corners, if glint > 0 { 1.0 } else { 0.0 }, 0.055 * glint.abs())
  }

  sketch.add(land, Place {})
  sketch.add(clouds, Place {}.turned(seconds * 0.002), light: 1.5)
}

fn sea_corner(x: F64, z: F64) -> Point { point(x * 23 - 103.5, 0, z * 19 - 205) }

// The western wall is side -1, and the eastern is side 1.
fn wall(side: Int) -> Mesh {
  rock = sheet(5, 21, if side > 0 { 0.47 } else { 0.36 }, (column, row) => {
    corner = wall_corner(if side > 0 { column } else { 5 - column }, row, F64(side * 100 + row))
    point(corner.x * F64(side), corner.y, corner.z)
  })

  joined([with_snow(rock.roughened(5), 60), stranded_ice(F64(side))])
}

// Lumps of old ice lie along the foot of a wall, and show where the water ends.
fn stranded_ice(side: F64) -> Mesh {
  joined(List.filled_by(16, number => {
    seed = side * 40 + F64(number)
    place = at(side * (F64(half_breadth) + 1), 0, 72 - 17 * F64(number) + 5 * jitter(seed))
    lathe([(0, 1), (0.7, 0.6), (1, 0)], 4, 0.9)
      .roughened(0.2)
      .placed(place.stretched(4, 2 + 3 * noise(seed + 0.5), 9).turned(seed))
  }))
}

fn wall_corner(tier: Int, row: Int, seed: F64) -> Point {
  setback = [5.0, 16.0, 48.0, 85.0, 130.0, 210.0][tier]
  height = [0.0, 17.0, 27.0, 55.0, 88.0, 20.0][tier]
  toward_the_sea = 0.05 + 0.95 * progress(F64(row), 0, 5)
  crag = 1 + 0.3 * jitter(seed + F64(tier) * 31)
  point(F64(half_breadth) + setback, height * toward_the_sea * crag, F64(row) * 38 - 400)
}

fn with_snow(take mesh: Mesh, snow_line: F64) -> Mesh {
  for edit facet in mesh.facets {
    if facet.corners.sum(corner => corner.y) > 3 * snow_line { facet.tone += 0.48 }
  }

  mesh
}

fn ice_field() -> Mesh {
  sheet(14, 9, 0.9, (column, row) => {
    x = F64(column - 7) * (15 + 0.8 * F64(row))
    front = 104 - 16 * progress(x.abs(), 15, 60)
    back = F64(max(row - 1, 0))
    height = if row == 0 { 0.0 } else { 9 + 0.3 * back * back + back + 3 * F64(row % 2) }
    point(x, height, front + F64(row) + back * (9 + 3 * back))
  }).roughened(3.6)
}

fn far_peaks() -> Mesh {
  peaks = [(-150.0, 105.0), (-35.0, 88.0), (70.0, 125.0), (190.0, 100.0)].map(((x, height)) => {
    lathe([(0, 135), (height * 0.55, 62), (height, 0)], 7, 0.36).placed(at(x, 0, 440))
  })

  with_snow(joined(peaks).roughened(11), 58)
}

fn cloud(number: F64) -> Mesh {
  place = Place {}.turned(tau * number / 11 + 0.2 * jitter(number))
    .moved(0, 190 + 80 * jitter(number + 20), 680)
  puffs = [-1.0, 0.0, 1.0].map(side => {
    ball(1, 1).placed(place.moved(side * 48, 0, side * 20).stretched(52, 24 - 11 * side.abs(), 30))
  })

  joined(puffs)
}
