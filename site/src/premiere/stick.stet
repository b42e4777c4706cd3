// Where Mr. Pym's stick has to reach, to point a tower out on the screen without covering it.
import ../rules/afternoon { Still }
import ../rules/fjord { Tower }
import ../scene/towers
import ../scene/world
import ../solid/camera { Pixel, pixel }
import ../solid/curves { progress }

// A tower as it shows on a screen of this size. Its pixels are measured from the screen's middle.
pub type Patch { pub readonly foot: Pixel, outlines: List<List<Pixel>>, screen: Pixel }

pub fn patch_of(tower: Tower, still: Still, screen: Pixel) -> Patch {
  (picture, middle) = (world.through_lens(still, screen), screen / 2)
  foot = picture.camera.project(towers.foot(tower).origin) - middle
  outlines = picture.solids
    .filter(shape => shape.tint == Int(tower))
    .map(shape => shape.outline.map(corner => corner - middle))
  Patch { foot: pixel(foot.x.clamp(-middle.x, middle.x), foot.y), outlines, screen }
}

// The part of the tower that's nearest his hand, so a stick can reach it without crossing the rest.
// If it's too thin a sliver to be drawn, that's where its foot meets the edge of the screen.
pub fn Patch.nearest_to(self, hand: Pixel) -> Pixel {
  var nearest: Pixel? = none
  for outline in @outlines {
    for index, from in outline {
      spot = nearest_on_line(from, outline[(index + 1) % outline.size], hand)
      is_nearer = nearest is not some(best) or (spot - hand).length() < (best - hand).length()
      if is_nearer and spot.x.abs() <= @screen.x / 2 { nearest = spot }
    }
  }

  nearest else @foot
}

fn nearest_on_line(from: Pixel, to: Pixel, goal: Pixel) -> Pixel {
  if from == to { return from }
  from.mix(to, progress((goal - from).dot(to - from), 0, (to - from).length_squared()))
}
