// A pinhole camera, which turns points in the scene into pixels and back.
import vectors
import ./place { Place, Point }

pub type Pixel = vectors.Vec2<F64>

pub fn pixel(x: F64, y: F64) -> Pixel { vectors.vec2(x, y) }

// `center` is the pixel that's straight ahead, and `focal_length` is in pixels.
pub data Camera { place: Place, size: Pixel, center: Pixel, focal_length: F64 }

pub fn Camera.depth(self, point: Point) -> F64 { (point - @place.origin).dot(@place.ahead) }

// The point has to be in front of the camera.
pub fn Camera.project(self, point: Point) -> Pixel {
  offset = point - @place.origin
  scale = @focal_length / offset.dot(@place.ahead)
  pixel(@center.x + offset.dot(@place.right) * scale, @center.y - offset.dot(@place.up) * scale)
}

// How far down the picture the horizon is.
pub fn Camera.horizon(self) -> F64 { @center.y + @focal_length * @place.ahead.y / @place.up.y }

// The point at sea level that a pixel shows, or none if the pixel is above the horizon.
pub fn Camera.sea_at(self, target: Pixel) -> Point? {
  offset = (target - @center) / @focal_length
  ray = @place.ahead + @place.right * offset.x - @place.up * offset.y
  if ray.y >= 0 { return none }
  @place.origin - ray * (@place.origin.y / ray.y)
}
