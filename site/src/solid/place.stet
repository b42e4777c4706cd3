// Positions in the scene, in meters. x runs east, y up and z north.
import vectors

pub type Point = vectors.Vec3<F64>

pub fn point(x: F64, y: F64, z: F64) -> Point { vectors.vec3(x, y, z) }

// Where something is, which way it faces and how large it is. Each method works along the place's
// own axes, so calls can be chained from a body out to its limbs.
pub data Place {
  origin: Point = point(0, 0, 0),
  right: Point = point(1, 0, 0),
  up: Point = point(0, 1, 0),
  ahead: Point = point(0, 0, 1),
}

pub fn at(x: F64, y: F64, z: F64) -> Place { Place { origin: point(x, y, z) } }

pub fn Place.locate(self, local: Point) -> Point {
  @origin + @right * local.x + @up * local.y + @ahead * local.z
}

pub fn Place.moved(self, x: F64, y: F64, z: F64) -> Place {
  Place { ..self, origin: @locate(point(x, y, z)) }
}

// Turns to the right, by an angle in radians.
pub fn Place.turned(self, angle: F64) -> Place {
  (ahead, right) = rotate(@ahead, @right, angle)
  Place { ..self, ahead, right }
}

// Leans forward.
pub fn Place.tipped(self, angle: F64) -> Place {
  (up, ahead) = rotate(@up, @ahead, angle)
  Place { ..self, up, ahead }
}

// Leans to the right.
pub fn Place.rolled(self, angle: F64) -> Place {
  (up, right) = rotate(@up, @right, angle)
  Place { ..self, up, right }
}

pub fn Place.stretched(self, x: F64, y: F64, z: F64) -> Place {
  Place { ..self, right: @right * x, up: @up * y, ahead: @ahead * z }
}

pub fn Place.scaled(self, factor: F64) -> Place { @stretched(factor, factor, factor) }

fn rotate(axis: Point, toward: Point, angle: F64) -> (Point, Point) {
  (cos, sin) = (angle.cos(), angle.sin())
  (axis * cos + toward * sin, toward * cos - axis * sin)
}
