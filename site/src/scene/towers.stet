// The seven towers, and how they topple. They're the only things that are tinted.
import math { pi }
import ../rules/afternoon { Still }
import ../rules/fjord { Tower, tower_distance }
import ../solid/curves { in_seconds, noise, progress }
import ../solid/mesh { Mesh, ball, joined, lathe }
import ../solid/place { Place, at }
import ../solid/sketch { Owner, Sketch }
import ./survey { radians }

const final_lean = 1.62
const final_twist = 0.6
const meshes = Tower.all.map(tower => carved(tower))

// How far each has to sink, once it's lying down, for the last of it to go under.
const girths =
  meshes.map(mesh => top_of(mesh.placed(Place {}.tipped(final_lean).turned(final_twist))))

const standing = Tower.all.map(tower => kept_in_lane(meshes[Int(tower)], tower))
const chip = ball(1.6, 1.0, sides: 4)

pub fn draw(edit sketch: Sketch, still: Still, lit: Tower?) {
  for tower in Tower.all {
    match still.falls.first_where(it => it.tower == tower) {
      none => add(edit sketch, standing[Int(tower)], tower, if lit == tower { 1.22 } else { 1.0 })
      some(fall) if fall.is_under_way(still.time) => {
        part = progress(F64(still.time), F64(fall.start), F64(fall.end()))
        add(edit sketch, falling(tower, part), tower, 1.12)
      }
      else => continue
    }
  }
}

fn add(edit sketch: Sketch, mesh: Mesh, tower: Tower, light: F64) {
  sketch.add(mesh, foot(tower), owner: Owner.tower(tower), light: light)
  sketch.add_reflection(mesh, foot(tower))
}

// Where a tower stands, facing the boat.
pub fn foot(tower: Tower) -> Place {
  Place {}.turned(radians(tower.bearing)).moved(0, 0, F64(tower_distance)).turned(pi)
}

fn falling(tower: Tower, part: F64) -> Mesh {
  slab = meshes[Int(tower)].placed(toppled(tower, part))
  kept_in_lane(joined([slab, shower(tower, part)]), tower)
}

fn toppled(tower: Tower, part: F64) -> Place {
  lurch = 0.09 * progress(part, 0, 0.05).sqrt()
  shudder = 0.02 * (part * 70).sin() * (1 - progress(part, 0, 0.5))
  lean = lurch + shudder + (final_lean - 0.09) * part.pow(2.3)
  at(0, -girths[Int(tower)] * part.powi(10), 0).tipped(lean).turned(final_twist * part)
}

// Chips rain down across the tower's whole width from first to last, so that the least glimpse of a
// fall shows falling ice.
fn shower(tower: Tower, part: F64) -> Mesh {
  joined(List.filled_by(9, number => {
    seed = F64(number)
    drop = (part * in_seconds(tower.fall_time) + noise(seed)).floor_mod(1)
    height = 1.5 + F64(tower.height) * (0.75 - 0.6 * part) * (1 - drop * drop)
    chip.placed(
      at((seed / 4 - 1) * (half_lane(tower) - 0.5), height, 9 + 8 * drop).tipped(drop * 6)
    )
  }))
}

fn half_lane(tower: Tower) -> F64 { F64(tower_distance) * radians(tower.half_width()).tan() }

// A slab that fell toward the lens would loom wider, and could stray into a picture that the rules
// say it's out of. So it narrows as it nears the boat, and always spans the angle that they give
// it.
fn kept_in_lane(take mesh: Mesh, tower: Tower) -> Mesh {
  limit = half_lane(tower)
  for edit facet in mesh.facets {
    for edit corner in facet.corners {
      corner.x = corner.x.clamp(-limit, limit) * (1 - corner.z / F64(tower_distance))
    }
  }

  mesh
}

fn top_of(mesh: Mesh) -> F64 {
  var top = 0.0
  for corner in mesh.facets.flat_map(facet => facet.corners) { top = max(top, corner.y) }
  top
}

fn carved(tower: Tower) -> Mesh {
  (radius, height) = (F64(tower.width) * 0.6, F64(tower.height))
  likeness(tower).placed(Place {}.stretched(radius, height, min(radius, 8.0))).roughened(0.65)
}

// Each is one unit high, and reaches one unit from its middle.
fn likeness(tower: Tower) -> Mesh {
  match tower {
    :needle => column(0, 0, 5, [(0, 1.1), (0.2, 1), (0.4, 0.85), (0.6, 0.7), (0.8, 0.4), (1, 0)])
    :bishop =>
      column(0, 0, 6, [(0, 1), (0.2, 0.95), (0.42, 0.8), (0.58, 0.5), (0.76, 0.85), (1, 0)])
    :organ => joined([pipe(-0.72, 0.6), pipe(-0.24, 1), pipe(0.24, 0.86), pipe(0.72, 0.72)])
    :cathedral => joined([
      spire(-0.66, 0.88),
      column(0, -0.1, 4, [(0, 0.62), (0.17, 0.6), (0.34, 0.6), (0.5, 0.6), (0.7, 0)]),
      spire(0.66, 1),
    ])
    :dowager => column(0, 0, 7, [
      (0, 1), (0.2, 1), (0.38, 0.8), (0.52, 0.42), (0.68, 0.72), (0.78, 0.28), (0.86, 0.4),
      (0.9, 0.8), (1, 0),
    ])
    :wardrobe =>
      column(0, 0, 4, [(0, 1.2), (0.3, 1.15), (0.6, 1.15), (0.85, 1.15), (0.96, 1.35), (1, 0)])
    :olaf => column(0, 0, 6, [(0, 0.95), (0.3, 1.1), (0.58, 0.6), (0.8, 0.72), (1, 0)])
  }
}

fn column(x: F64, z: F64, sides: Int, profile: [(F64, F64)]) -> Mesh {
  lathe(profile, sides, 0.86).placed(at(x, 0, z))
}

fn pipe(x: F64, top: F64) -> Mesh {
  profile = [(0.0, 0.3), (top * 0.3, 0.29), (top * 0.6, 0.28), (top * 0.94, 0.28), (top, 0.0)]
  column(x, 0, 5, profile).placed(Place {}.stretched(1, 1, 2))
}

fn spire(x: F64, top: F64) -> Mesh {
  profile = [
    (0.0, 0.38),
    (top * 0.22, 0.33),
    (top * 0.44, 0.31),
    (top * 0.64, 0.35),
    (top * 0.72, 0.22),
    (top, 0.0),
  ]
  column(x, 0.1, 6, profile).placed(Place {}.stretched(1, 1, 1.8))
}
