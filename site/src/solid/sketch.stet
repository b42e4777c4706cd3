// Turns solids into the flat, shaded shapes that one camera sees, ready to be painted.
import ../rules/fjord { Lure, Tower }
import ./camera { Camera, Pixel }
import ./curves { mix, progress }
import ./mesh { Mesh, normal }
import ./place { Place, Point, point }

// Something that can be pointed at.
pub type Owner = tower(Tower) | lure(Lure)

pub data Shape { outline: List<Pixel>, depth: F64, tone: F64, opacity: F64, owner: Owner? }

// The towers are tinted by hand, and all else is gray.
pub fn Shape.is_tinted(self) -> Bool { @owner is some(:tower(_)) }

pub type Sketch {
  pub readonly camera: Camera,
  // These lie on the sea or the sky, so every solid covers them. They're painted in this order.
  pub readonly flats: List<Shape> = [],
  pub readonly solids: List<Shape> = [],
}

const nearest_depth = 1.0
const toward_light = point(-0.62, 0.62, -0.48)
const haze_tone = 0.8
const ink_spread = 0.5

pub fn Sketch.new(camera: Camera) -> Sketch { Sketch { camera } }

// Adds the facets that face the camera, as far as they're above the water.
pub fn Sketch.add(edit self, mesh: Mesh, place: Place, owner: Owner? = none, light: F64 = 1.0) {
  for facet in mesh.facets {
    corners = facet.corners.map(corner => place.locate(corner))
    facing = normal(corners)
    if facing.dot(@camera.place.origin - corners[0]) <= 0 { continue }
    tone = facet.tone * light * (0.7 + 0.34 * facing.dot(toward_light))
    dry = clipped(corners, corner => corner.y)
    if @shape_of(dry, tone, 1, owner) is some(shape) { @solids.push(shape) }
  }
}

// Adds the mesh's faint, untinted image in the water.
pub fn Sketch.add_reflection(edit self, mesh: Mesh, place: Place) {
  for facet in mesh.facets {
    corners = facet.corners.map(corner => place.locate(corner) * point(1, -1, 1))
    facing = normal(corners)
    if facing.dot(@camera.place.origin - corners[0]) >= 0 { continue }
    @add_flat(clipped(corners, corner => -corner.y), 1, 0.1 - 0.06 * facing.dot(toward_light))
  }
}

pub fn Sketch.add_flat(edit self, take corners: List<Point>, tone: F64, opacity: F64) {
  if @shape_of(corners, tone, opacity, none) is some(shape) { @flats.push(Shape { ..shape, tone }) }
}

// Puts the solids in the order to paint them in, which is from the farthest to the nearest.
pub fn Sketch.finish(edit self) { @solids.sort_with((a, b) => a.depth > b.depth) }

// Swaps left and right, as a mirror does. Each outline still runs the same way round.
pub fn Sketch.reflect(edit self) {
  width = @camera.size.x
  @camera.place.right *= -1.0
  @camera.center.x = width - @camera.center.x
  for edit shape in @flats { shape.reflect(width) }
  for edit shape in @solids { shape.reflect(width) }
}

fn Shape.reflect(edit self, width: F64) {
  @outline.reverse()
  for edit corner in @outline { corner.x = width - corner.x }
}

// All of a tower that's in the picture, even if it's hidden.
pub fn Sketch.shapes_of(self, tower: Tower) -> List<Shape> {
  @solids.filter(shape => shape.owner is some(:tower(it)) and it == tower)
}

// The solid that shows at a pixel, which is the last to be painted there.
pub fn Sketch.solid_at(self, target: Pixel) -> Shape? {
  @solids.last_where(shape => shape.is_level_with(target.y) and shape.inked().covers(target))
}

// A canvas leaves a hairline between neighboring fills, so a solid is painted with each edge pushed
// out by half a pixel. That's much quicker than stroking it.
pub fn Shape.inked(self) -> Shape {
  var outline = List<Pixel>()
  for index, from in @outline {
    to = @outline[(index + 1) % @outline.size]
    outward = (from - to).perpendicular().normalize_or_zero() * ink_spread
    outline.push(from + outward)
    outline.push(to + outward)
  }

  Shape { ..self, outline }
}

// This rules out most shapes quickly.
fn Shape.is_level_with(self, y: F64) -> Bool {
  @outline.any(it => it.y - ink_spread <= y) and @outline.any(it => it.y + ink_spread >= y)
}

// This is none if the shape is out of the picture.
fn Sketch.shape_of(
  self,
  take corners: List<Point>,
  tone: F64,
  opacity: F64,
  owner: Owner?,
) -> Shape? {
  in_front = clipped(corners, corner => @camera.depth(corner) - nearest_depth)
  outline = in_front.map(corner => @camera.project(corner))
  if outline.all(it => it.x < 0) or outline.all(it => it.x > @camera.size.x) { return none }
  if outline.all(it => it.y < 0) or outline.all(it => it.y > @camera.size.y) { return none }

  var total = point(0, 0, 0)
  for corner in in_front { total += corner }
  depth = (total / F64(in_front.size) - @camera.place.origin).length()
  haze = 0.85 * progress(depth, 130, 800)
  Shape { outline, depth, tone: mix(tone, haze_tone, haze), opacity, owner }
}

// The part of a polygon where `clearance` isn't negative.
pub fn clipped(take corners: List<Point>, clearance: fn(Point) -> F64) -> List<Point> {
  if corners.all(corner => clearance(corner) >= 0) { return corners }
  var kept = List<Point>()
  for index, from in corners {
    to = corners[(index + 1) % corners.size]
    (here, there) = (clearance(from), clearance(to))
    if here >= 0 { kept.push(from) }
    if (here >= 0) != (there >= 0) { kept.push(from.mix(to, here / (here - there))) }
  }

  kept
}

// Every shape is convex, so a pixel is inside if it's on the same side of each edge.
pub fn Shape.covers(self, target: Pixel) -> Bool {
  var on_left = 0
  for index, from in @outline {
    to = @outline[(index + 1) % @outline.size]
    if (to - from).cross(target - from) > 0 { on_left += 1 }
  }

  on_left == 0 or on_left == @outline.size
}
