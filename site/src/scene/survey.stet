// Carries the rules' whole numbers over into the scene.
import ../rules/compass { Spot, degree }
import ../solid/place { Place, Point, at, point }

pub fn radians(bearing: Int) -> F64 { (F64(bearing) / F64(degree)).to_radians() }

pub fn place_of(spot: Spot) -> Place { at(F64(spot.east), 0, F64(spot.north)) }

pub fn spot_under(above: Point) -> Spot {
  Spot {
    east: above.x.round().to_int_clamped(-1000, 1000),
    north: above.z.round().to_int_clamped(-1000, 1000),
  }
}

// A point on the water, by its bearing in radians.
pub fn from_boat(bearing: F64, distance: F64) -> Point {
  point(bearing.sin() * distance, 0, bearing.cos() * distance)
}
