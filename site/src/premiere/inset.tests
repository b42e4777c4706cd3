import ../rules/afternoon { Afternoon }
import ../rules/compass { degree, half_turn }
import ../rules/fall { Fall }
import ../rules/fjord { Summer, Tower, mirror_half_view }
import ../rules/players { Move, begun, make }

// The screen, on a phone that's 320 pixels wide.
const phone = pixel(294, 221)

fn still_of(falls: [Fall], time: Int, heading: Int) -> Still {
  Still { ..Afternoon(summer: :second).still(time), heading, falls }
}

fn mirror_in(still: Still) -> Inset {
  inset_of(still, world.through_lens(still, phone)) else panic("there's no mirror")
}

fn corners_of(tower: Tower, picture: Sketch) -> List<Pixel> {
  picture.solids.filter(shape => shape.tint == Int(tower)).flat_map(shape => shape.outline)
}

test "the first summer's film has no mirror" {
  still = Afternoon().still(0)
  expect inset_of(still, world.through_lens(still, phone)) is none
}

test "the mirror is reversed, so the Needle and Little Olaf change sides" {
  still = still_of([], 0, half_turn)
  mirror = mirror_in(still).picture
  lens = world.through_lens(Still { ..still, heading: 0 }, phone)
  expect corners_of(:needle, lens)[0].x < corners_of(:olaf, lens)[0].x
  expect corners_of(:needle, mirror)[0].x > corners_of(:olaf, mirror)[0].x
}

test "a falling tower is in the mirror when the rules say so, to a hundredth of a degree" {
  set_time_limit(120s)
  for tower in Tower.all {
    for side in [-1, 1] {
      edge = tower.bearing + half_turn + side * (mirror_half_view + tower.half_width())
      expect tower.is_in_mirror(:second, edge) and not tower.is_in_mirror(:second, edge + side)
      for percent in [0, 10, 25, 50, 75, 90, 97, 100] {
        (falls, time) = ([Fall { tower, start: 0 }], (tower.fall_time - 1) * percent / 100)
        expect corners_of(tower, mirror_in(still_of(falls, time, edge - side)).picture) != []
        expect corners_of(tower, mirror_in(still_of(falls, time, edge + side)).picture) == []
      }
    }
  }
}

test "on a phone, even the smallest tower is 8 pixels wide and 20 high in the mirror" (
  tower: Tower,
) {
  corners = corners_of(tower, mirror_in(still_of([], 0, tower.bearing + half_turn)).picture)
  expect corners.any(it => corners.any(other => it.x - other.x > 8))
  expect corners.any(it => corners.any(other => it.y - other.y > 20))
}

fn expect_clear_of_towers(still: Still) {
  (lens, mirror) = (world.through_lens(still, phone), mirror_in(still))
  glass = mirror.picture.camera.size
  top_right = mirror.corner + pixel(glass.x + mirror.margin, -mirror.margin)
  expect glass.x > 15 and mirror.corner.x > 0 and mirror.corner.y + glass.y < phone.y
  for shape in lens.solids.filter(it => it.tint is not none) {
    expect shape.outline.all(it => it.x > top_right.x - 0.01)
      or shape.outline.all(it => it.y < top_right.y + 0.01)
  }

  if mirror.picture.solids.any(shape => shape.tint is not none) { expect glass.x > 120 }
}

// The wave before lifts the lens, which brings the end of a fall lower down the screen.
test "the mirror covers no tower and never goes, even with one falling at a lens on a wave" {
  set_time_limit(120s)
  tower = each(Tower.all)
  earlier = Fall { tower: if tower == :cathedral { :organ } else { :cathedral }, start: 0 }
  fall = Fall { tower, start: earlier.end() }
  for degrees in [-40, -33, 0, 15, 33, 40, 180] {
    for percent in [0, 50, 80, 90, 94, 97, 99] {
      time = fall.start + tower.fall_time * percent / 100
      expect_clear_of_towers(still_of([earlier, fall], time, tower.bearing + degrees * degree))
    }
  }
}

test "in any play, a tower is caught just when the film shows it falling" (
  summer: Summer,
  moves: [(Move, Tower); 3],
) {
  set_time_limit(120s)
  var shoot = begun(summer: summer)
  for (move, tower) in moves {
    make(edit shoot, move)
    shoot.advance(3000)
    shoot.tip(tower)
  }

  shoot.advance(9000)
  film = shoot.afternoon
  for fall in film.falls {
    caught_at = film.sightings.first_where(it => it.fall == fall)?.time

    // It's in no frame before that. A tower at the very edge is too thin a sliver to be drawn.
    for time in fall.start..(caught_at else fall.end()) - 1 by 400 {
      expect not is_on_screen(fall.tower, film.still(time))
    }

    if caught_at is some(time) and time + 1 < fall.end() {
      expect [time, time + 1].any(it => is_on_screen(fall.tower, film.still(it)))
    }
  }
}

fn is_on_screen(tower: Tower, still: Still) -> Bool {
  lens = world.through_lens(still, phone)
  corners_of(tower, lens) != []
    or (inset_of(still, lens) is some(mirror) and corners_of(tower, mirror.picture) != [])
}
