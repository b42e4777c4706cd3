// The part of the screen that a tower takes up, which the stick and the placard keep clear of.
import ../premiere/inset { inset_of }
import ../rules/afternoon { Still }
import ../rules/fjord { Tower }
import ../scene/towers
import ../scene/world
import ../solid/camera { Pixel, pixel }
import ../solid/curves { progress }
import ../solid/place { point }
import ../solid/sketch { Sketch, clipped }

// A tower as it shows on a screen of this size. Its pixels are measured from the screen's middle.
pub type Patch { pub readonly foot: Pixel, outlines: List<List<Pixel>> }

// This is none if the film doesn't show the tower.
pub fn patch_of(tower: Tower, still: Still, screen: Pixel) -> Patch? {
  lens = world.through_lens(still, screen)
  match still.framing(tower) {
    :in_shot => patch_in(lens, -screen / 2, tower)
    :in_mirror => {
      mirror = try inset_of(still, lens)
      patch_in(mirror.picture, mirror.corner - screen / 2, tower)
    }
    :in_mist | :out_of_shot => none
  }
}

fn patch_in(picture: Sketch, top_left: Pixel, tower: Tower) -> Patch {
  (left, right) = (top_left.x, top_left.x + picture.camera.size.x)
  foot = picture.camera.project(towers.foot(tower).origin) + top_left
  outlines = picture.shapes_of(tower)
    .map(shape => cut_to(left, right, shape.outline.map(corner => corner + top_left)))
  Patch { foot: pixel(foot.x.clamp(left, right), foot.y), outlines }
}

// The mirror ends in the midst of the screen, so he mustn't point at what's beyond its side.
fn cut_to(left: F64, right: F64, outline: [Pixel]) -> List<Pixel> {
  corners = outline.map(it => point(it.x, it.y, 0))
  clipped(clipped(corners, it => it.x - left), it => right - it.x).map(it => pixel(it.x, it.y))
}

// The part of the tower that's nearest his hand, so a stick can reach it without crossing the rest.
// If it's too thin a sliver to be drawn, that's where its foot meets the edge of the picture.
pub fn Patch.nearest_to(self, hand: Pixel) -> Pixel {
  var nearest: Pixel? = none
  for outline in @outlines {
    for index, from in outline {
      spot = nearest_on_line(from, outline[(index + 1) % outline.size], hand)
      is_nearer = nearest is not some(best) or (spot - hand).length() < (best - hand).length()
      if is_nearer { nearest = spot }
    }
  }

  nearest else @foot
}

// How far across the screen it reaches on one side, which is -1 for the left or 1 for the right.
pub fn Patch.edge(self, side: F64) -> F64 {
  var farthest = side * @foot.x
  for outline in @outlines {
    for corner in outline { farthest = max(farthest, side * corner.x) }
  }

  side * farthest
}

fn nearest_on_line(from: Pixel, to: Pixel, goal: Pixel) -> Pixel {
  if from == to { return from }
  from.mix(to, progress((goal - from).dot(to - from), 0, (to - from).length_squared()))
}
