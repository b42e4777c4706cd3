import ../rules/afternoon { Afternoon }
import ../rules/compass { degree, half_turn }
import ../rules/fall { Fall }
import ../rules/fjord { Summer, Tower, mirror_half_view }
import ../rules/players { Move, begun, make, needle_tipped_in_mist, scripted }

// The screen, on a phone that's 320 pixels wide.
const phone = pixel(294, 221)

fn still_of(falls: [Fall], time: Int, heading: Int) -> Still {
  Still { ..Afternoon(summer: :second).still(time), heading, falls }
}

fn mirror_in(still: Still) -> Inset {
  inset_of(still, world.through_lens(still, phone)) else panic("there's no mirror")
}

fn corners_of(tower: Tower, picture: Sketch) -> List<Pixel> {
  picture.shapes_of(tower).flat_map(shape => shape.outline)
}

test "the first summer's film has no mirror" {
  still = Afternoon().still(0)
  expect inset_of(still, world.through_lens(still, phone)) is none
}

test "the mirror is reversed, so the Needle and Little Olaf change sides" {
  still = still_of([], 0, half_turn)
  mirror = mirror_in(still).picture
  lens = world.through_lens(Still { ..still, heading: 0 }, phone)
  expect corners_of(:needle, lens)[0].x < corners_of(:olaf, lens)[0].x
  expect corners_of(:needle, mirror)[0].x > corners_of(:olaf, mirror)[0].x
}

test "a falling tower is in the mirror when the rules say so, to a hundredth of a degree" {
  set_time_limit(120s)
  for tower in Tower.all {
    for side in [-1, 1] {
      edge = tower.bearing + half_turn + side * (mirror_half_view + tower.half_width())
      expect tower.is_in_mirror(:second, edge) and not tower.is_in_mirror(:second, edge + side)
      for percent in [0, 10, 25, 50, 75, 90, 97, 100] {
        (falls, time) = ([Fall { tower, start: 0 }], (tower.fall_time - 1) * percent / 100)
        expect corners_of(tower, mirror_in(still_of(falls, time, edge - side)).picture) != []
        expect corners_of(tower, mirror_in(still_of(falls, time, edge + side)).picture) == []
      }
    }
  }
}

test "on a phone, even the smallest tower is 8 pixels wide and 20 high in the mirror" (
  tower: Tower,
) {
  corners = corners_of(tower, mirror_in(still_of([], 0, tower.bearing + half_turn)).picture)
  expect corners.any(it => corners.any(other => it.x - other.x > 8))
  expect corners.any(it => corners.any(other => it.y - other.y > 20))
}

fn expect_clear_of_towers(still: Still) {
  (lens, mirror) = (world.through_lens(still, phone), mirror_in(still))
  glass = mirror.picture.camera.size
  top_right = mirror.corner + pixel(glass.x + mirror.margin, -mirror.margin)
  expect glass.x > 15 and mirror.corner.x > 0 and mirror.corner.y + glass.y < phone.y
  for shape in lens.solids.filter(it => it.is_tinted()) {
    expect shape.outline.all(it => it.x > top_right.x - 0.01)
      or shape.outline.all(it => it.y < top_right.y + 0.01)
  }

  if mirror.picture.solids.any(shape => shape.is_tinted()) { expect glass.x > 120 }
}

// The wave before lifts the lens, which brings the end of a fall lower down the screen.
test "the mirror covers no tower and never goes, even with one falling at a lens on a wave" {
  set_time_limit(120s)
  tower = each(Tower.all)
  earlier = Fall { tower: if tower == :cathedral { :organ } else { :cathedral }, start: 0 }
  fall = Fall { tower, start: earlier.end() }
  for degrees in [-40, -33, 0, 15, 33, 40, 180] {
    for percent in [0, 50, 80, 90, 94, 97, 99] {
      time = fall.start + tower.fall_time * percent / 100
      expect_clear_of_towers(still_of([earlier, fall], time, tower.bearing + degrees * degree))
    }
  }
}

test "in any play, a tower is caught just when the film shows it falling" (
  summer: Summer,
  moves: [(Move, Tower); 3],
) {
  set_time_limit(120s)
  var shoot = begun(summer: summer)
  for (move, tower) in moves {
    make(edit shoot, move)
    shoot.advance(3000)
    shoot.tip(tower)
  }

  shoot.advance(9000)
  film = shoot.afternoon
  for fall in film.falls {
    caught_at = film.sightings.first_where(it => it.fall == fall)?.time

    // It's in no frame before that. A tower at the very edge is too thin a sliver to be drawn.
    for time in fall.start..(caught_at else fall.end()) - 1 by 400 {
      expect not is_on_screen(fall.tower, film.still(time))
    }

    if caught_at is some(time) and time + 1 < fall.end() {
      expect [time, time + 1].any(it => is_on_screen(fall.tower, film.still(it)))
    }
  }
}

fn is_on_screen(tower: Tower, still: Still) -> Bool {
  lens = world.through_lens(still, phone)
  corners_of(tower, lens) != []
    or (inset_of(still, lens) is some(mirror) and corners_of(tower, mirror.picture) != [])
}

test "around the mist too, a tower is caught from the first frame that shows it falling" {
  set_time_limit(120s)
  film = needle_tipped_in_mist(each(7300, 7392, 7393, 8500, 9591, 9593))
  fall = film.falls[1]
  times = List.filled_by(11, step => fall.start + 200 * step) + [9591, 9592, fall.end() - 1]
  shown = times.filter(time => fall.is_under_way(time) and is_on_screen(:needle, film.still(time)))
  expect shown.min() == film.sightings.first_where(it => it.fall == fall)?.time
}

// The mirror is misted from 8,592 ms until 13,592, and he films the seal before and after the spin.
fn film_of_wet_seal() -> Afternoon {
  scripted(:second, [(0, :lure(:seal)), (4000, :tip(:olaf))], 16000).afternoon
}

test "the misted mirror keeps its corner, and is a blank gray from edge to edge, with drops" {
  film = film_of_wet_seal()
  (clear, misted) = (mirror_in(film.still(8500)), mirror_in(film.still(12000)))
  expect Tower.all.filter(tower => corners_of(tower, clear.picture) != []) == [:needle, :bishop]

  (glass, size) = (misted.picture, misted.picture.camera.size)
  expect (misted.corner, misted.margin, size)
    == (clear.corner, clear.margin, clear.picture.camera.size)
  expect glass.solids == [] and glass.flats.all(shape => shape.opacity == 1)
  expect [(0.0, 0.0), (0.0, 1.0), (1.0, 0.0), (1.0, 1.0)].all(((x, y)) => {
    glass.flats[0].covers(size * pixel(x, y))
  })

  // On a phone, each drop is over 7 pixels wide.
  drops = glass.flats.filter(shape => shape.tone > 0.9)
  expect drops.size >= 3
  expect drops.all(drop => drop.outline.any(a => drop.outline.any(b => a.x - b.x > 7)))
}

test "the film shows nothing in the mirror for just the five seconds, and its lens stays dry" {
  film = film_of_wet_seal()
  stills = [8591, 8592, 13092, 13591, 13592].map(time => film.still(time))
  expect stills.map(it => mirror_in(it).picture.solids.is_empty())
    == [false, true, true, true, false]
  expect stills.all(it => {
    world.through_lens(it, phone) == world.through_lens(Still { ..it, mist_left: 0 }, phone)
  })
}

test "the drops run down, and it's the same whatever the mirror faces" {
  still = film_of_wet_seal().still(12000)
  glass = mirror_in(still).picture
  expect mirror_in(Still { ..still, heading: half_turn }).picture == glass

  later = mirror_in(Still { ..still, time: 12050 }).picture
  for drop in glass.flats.filter(it => it.tone > 0.9 and it.outline[0].y < 70) {
    tip = drop.outline[0]
    expect later.flats.any(
      it => it.tone > 0.9 and it.outline[0].x == tip.x and it.outline[0].y > tip.y + 1
    )
  }
}
