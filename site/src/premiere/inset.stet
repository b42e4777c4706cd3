// The shaving mirror, in the bottom left corner of his film.
import ../rules/afternoon { Still }
import ../scene/world
import ../solid/camera { Pixel, pixel }
import ../solid/sketch { Sketch }

// These are parts of the screen's width. The margin is all round the glass, and has the rim in it.
const full_width = 0.42
const margin = 0.016

// The glass has the screen's own shape, and `corner` is its top left.
pub data Inset { corner: Pixel, margin: F64, picture: Sketch }

// `lens` is the rest of the frame. This is none if there's no mirror.
pub fn inset_of(still: Still, lens: Sketch) -> Inset? {
  if not still.summer.has_mirror { return none }
  screen = lens.camera.size
  gap = margin * screen.x

  // It shrinks until each tower is either to its right or above it. The glacier can't be in both
  // the lens and the mirror, so that never shrinks a tower.
  var scale = full_width
  for shape in lens.solids {
    if not shape.is_tinted() { continue }
    var left = screen.x, bottom = 0.0
    for corner in shape.outline {
      left = min(left, corner.x)
      bottom = max(bottom, corner.y)
    }

    scale = min(scale, max((left - 2 * gap) / screen.x, (screen.y - bottom - 2 * gap) / screen.y))
  }

  size = screen * scale
  Inset {
    corner: pixel(gap, screen.y - gap - size.y),
    margin: gap,
    picture: world.in_mirror(still, size),
  }
}
