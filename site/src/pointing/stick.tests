import ../layout { screen_size }
import ../premiere/house { sketch_house }
import ../premiere/inset { inset_of }
import ../rules/afternoon { Afternoon, Still }
import ../rules/compass { half_turn }
import ../rules/fall { Fall }
import ../rules/fjord { Tower, half_view, mirror_half_view }
import ../scene/world
import ../solid/camera { Pixel, pixel }
import ../solid/sketch { Shape }
import ./patch { patch_of }
import ./placard { Placard, placard_for }

fn is_any_corner_covered(shapes: [Shape], by: [Shape], left_of: F64) -> Bool {
  shapes.any(
    shape => shape.outline.any(corner => corner.x < left_of and by.any(it => it.covers(corner)))
  )
}

// The words are large enough to read, in the window, clear of the tower, and by the stick's tip.
fn expect_words_fit(
  placard: Placard,
  hall: Pixel,
  tower: [Shape],
  left_of: F64,
  lecturer: [Pixel],
) {
  (low, high) = (placard.center - placard.half_size, placard.center + placard.half_size)
  expect placard.letter_height >= 15 and high.x - low.x > 16 * 0.52 * placard.letter_height
  expect 0 < low.x and high.x < hall.x and 0 < low.y and high.y < hall.y

  reach = tower.flat_map(shape => shape.outline).map(it => min(it.x, left_of))
  expect reach.all(x => x < low.x) or reach.all(x => x > high.x)

  tip = lecturer.max_by(it => (it.x - lecturer[0].x).abs().to_int_clamped()) else panic("no stick")
  expect (tip.max(low).min(high) - tip).length() < 2 * placard.letter_height
}

// `across` goes from -100 with the tower at one edge of the lens to 100 with it at the other.
fn expect_pointed_out(
  tower: Tower,
  across: Int,
  percent_fallen: Int,
  hall: Pixel,
  in_mirror: Bool = false,
) {
  (behind, reach) = if in_mirror { (half_turn, mirror_half_view) } else { (0, half_view) }
  still = Still {
    ..Afternoon().still((tower.fall_time - 1) * percent_fallen / 100),
    summer: if in_mirror { :second } else { :first },
    heading: tower.bearing + behind + (reach + tower.half_width()) * across / 100,
    falls: [Fall { tower, start: 0 }],
  }

  screen = screen_size(hall)
  patch = patch_of(tower, still, screen) else panic("it isn't on the screen")
  ovation = Reaction { applause: 1 }
  house = sketch_house(
    hall,
    ovation,
    F64(across + percent_fallen) / 7,
    pointed: patch,
    has_mirror: in_mirror,
  )
  var lecturer = Sketch(house.camera)
  draw_pym_pointing(edit lecturer, patch, ovation)
  corners = lecturer.solids.flat_map(shape => shape.outline)
  expect corners.all(corner => 0 < corner.x < hall.x and 0 < corner.y < hall.y)

  // He and his stick reach across a good part of the screen, and nobody covers the tower.
  expect corners.any(corner => (corner.x - corners[0].x).abs() > screen.x / 4)
  lens = world.through_lens(still, screen)
  mirror = inset_of(still, lens)
  top_left = house.camera.center - screen / 2 + (mirror?.corner else pixel(0, 0))
  blue = (mirror?.picture else lens).shapes_of(tower)
    .map(shape => Shape { ..shape, outline: shape.outline.map(it => it + top_left) })

  // What lies beyond the mirror's side isn't painted.
  side = if mirror is some(it) {
    top_left.x + it.picture.camera.size.x
  } else {
    F64(Int.max_value())
  }

  expect not is_any_corner_covered(blue, house.solids, side)
  expect not is_any_corner_covered(house.solids, blue, side)

  // It's a sliver if its middle is out of the picture.
  if (reach + tower.half_width()) * across.abs() / 100 > reach {
    expect_words_fit(placard_for(patch, hall), hall, blue, side, corners)
  }

  // The stick ends close by it.
  if across.abs() == 100 and blue.is_empty() { return }
  expect blue.any(shape => shape.outline.any(it => {
    corners.any(corner => (corner - it).length() < screen.x / 10)
  }))
}

const halls = [pixel(1280, 700), pixel(800, 700), pixel(320, 470), pixel(568, 220)]

test "his stick reaches any tower without covering it, wherever it is and in any window" (
  tower: Tower,
  across: i8,
  fallen: u8,
  hall: u8,
) {
  set_time_limit(120s)
  expect_pointed_out(tower, Int(across) * 100 / 128, Int(fallen) * 100 / 255, halls[hall % 4])
}

test "that's so at the middle and the very edges of the lens, from first to last" {
  set_time_limit(120s)
  for tower in Tower.all {
    for across in [-100, -99, 0, 99, 100] {
      for fallen in [0, 100] { expect_pointed_out(tower, across, fallen, halls[2]) }
    }
  }
}

test "it reaches the Cathedral when that's nearly flat, and leaves much of its width empty" {
  for hall in halls { expect_pointed_out(:cathedral, 69, 97, hall) }
}

test "it reaches a tower in the mirror too, wherever that is and in any window" (
  tower: Tower,
  across: i8,
  fallen: u8,
  hall: u8,
) {
  set_time_limit(120s)
  (part, percent) = (Int(across) * 100 / 128, Int(fallen) * 100 / 255)
  expect_pointed_out(tower, part, percent, halls[hall % 4], in_mirror: true)
}

test "that's so at the middle and the very edges of the mirror, from first to last" {
  set_time_limit(120s)
  for tower in Tower.all {
    for across in [-100, -99, 0, 99, 100] {
      for fallen in [0, 95, 100] {
        expect_pointed_out(tower, across, fallen, halls[2], in_mirror: true)
      }
    }
  }
}

test "the words for any sliver are by the stick's tip, clear of the tower and in the window" (
  tower: Tower,
  outward: u8,
  fallen: u8,
  hall: u8,
  is_on_left: Bool,
  in_mirror: Bool,
) {
  set_time_limit(120s)
  reach = if in_mirror { mirror_half_view } else { half_view }
  thickest = 100 * reach / (reach + tower.half_width()) + 1
  across = (thickest + Int(outward) % (101 - thickest)) * if is_on_left { 1 } else { -1 }
  expect_pointed_out(tower, across, Int(fallen) * 100 / 255, halls[hall % 4], in_mirror: in_mirror)
}

// All that shows of these may be one chip, at the top of the screen.
test "the words for the very thinnest slivers stay in the window, below its buttons" {
  set_time_limit(120s)
  (tower, hall) = (each(Tower.all), each(halls))
  screen = screen_size(hall)
  for inward in [-10, -1, 1, 10] {
    heading = tower.bearing + inward - inward.sign() * (half_view + tower.half_width())
    for time in 0..tower.fall_time by 200 {
      still = Still { ..Afternoon().still(time), heading, falls: [Fall { tower, start: 0 }] }
      patch = patch_of(tower, still, screen) else panic("it isn't on the screen")
      placard = placard_for(patch, hall)
      expect placard.center.y - placard.half_size.y > 47
    }
  }
}

test "there's nothing to point at in a misted mirror, or out of shot" {
  still = Still { ..Afternoon(summer: :second).still(0), heading: half_turn }
  patches = [still, Still { ..still, mist_left: 1 }, Still { ..still, summer: :first }].map(
    it => patch_of(:cathedral, it, screen_size(halls[0]))
  )
  expect patches.map(patch => patch is none) == [false, true, true]
}
