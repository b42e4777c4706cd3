import ../rules/afternoon { Still }
import ../rules/fall { Fall }
import ../rules/fjord { Tower, half_view }
import ../rules/players { olaf_tipped_at, play }
import ../scene/world
import ../solid/sketch { Shape }
import ./stick { patch_of }

test "they sleep through a film in which nothing falls" {
  film = play([]).0.afternoon
  for time in 0..film.now by 100 { expect reaction(film, time).applause == 0 }
  expect reaction(film, 0) == Reaction {}
  expect reaction(film, film.now) == Reaction { boredom: 1 }
}

test "they wake and applaud the instant that a tower does" {
  film = play([:olaf]).0.afternoon
  start = film.sightings[0].time
  expect reaction(film, start - 1) == Reaction { boredom: 1 }
  expect reaction(film, start) == Reaction { applause: 1 }
}

test "their applause dies away, and is over three seconds after the tower is under" {
  film = play([:cathedral]).0.afternoon
  under = film.sightings[0].fall.end()
  expect [0, 2300, 2650, 3000].map(after => reaction(film, under + after).applause)
    == [1, 1, 0.5, 0]
  for time in under + 3000..film.now by 100 { expect reaction(film, time).applause == 0 }
}

test "they groan for two seconds from a close shave, with their hands to their heads" {
  film = olaf_tipped_at(8000)
  expect [10561, 10562, 12561, 12562].map(time => reaction(film, time).groan > 0)
    == [false, true, true, false]
  expect reaction(film, 11000) == Reaction { groan: 1 }
  (calm, groaning) = (Reaction {}, reaction(film, 11000))
  expect sketch_house(pixel(320, 470), groaning, 1).solids.size
    > sketch_house(pixel(320, 470), calm, 1).solids.size + 100
}

// The screen is 686 by 514 pixels, and its bottom edge is 537 from the top of the hall.
fn is_anything_over_screen(mood: Reaction) -> Bool {
  corners = sketch_house(pixel(1280, 700), mood, 1).solids.flat_map(shape => shape.outline)
  corners.any(corner => (corner.x - 640).abs() < 343 and corner.y < 537)
}

test "nobody's in the way of the screen, until they throw their hats" {
  expect not is_anything_over_screen(Reaction {})
  expect is_anything_over_screen(Reaction { applause: 1 })
}

fn is_any_corner_covered(shapes: [Shape], by: [Shape]) -> Bool {
  shapes.any(shape => shape.outline.any(corner => by.any(it => it.covers(corner))))
}

// `across` goes from -100 with the tower at one edge of the lens to 100 with it at the other.
fn expect_pointed_out(tower: Tower, across: Int, percent_fallen: Int, hall: Pixel) {
  still = Still {
    ..Afternoon().still((tower.fall_time - 1) * percent_fallen / 100),
    heading: tower.bearing + (half_view + tower.half_width()) * across / 100,
    falls: [Fall { tower, start: 0 }],
  }

  screen = screen_size(hall)
  (patch, ovation) = (patch_of(tower, still, screen), Reaction { applause: 1 })
  house = sketch_house(hall, ovation, F64(across + percent_fallen) / 7, pointed: patch)
  var lecturer = Sketch(house.camera)
  draw_pym_pointing(edit lecturer, patch, ovation)
  corners = lecturer.solids.flat_map(shape => shape.outline)
  expect corners.all(corner => 0 < corner.x < hall.x and 0 < corner.y < hall.y)

  // He and his stick reach across a good part of the screen, and nobody covers the tower.
  expect corners.any(corner => (corner.x - corners[0].x).abs() > screen.x / 4)
  top_left = house.camera.center - screen / 2
  blue = world.through_lens(still, screen).solids
    .filter(shape => shape.tint == Int(tower))
    .map(shape => Shape { ..shape, outline: shape.outline.map(it => it + top_left) })
  expect not is_any_corner_covered(blue, house.solids)
  expect not is_any_corner_covered(house.solids, blue)

  // The stick ends close by it.
  if across.abs() == 100 and blue.is_empty() { return }
  expect blue.any(shape => shape.outline.any(it => {
    corners.any(corner => (corner - it).length() < screen.x / 10)
  }))
}

const halls = [pixel(1280, 700), pixel(800, 700), pixel(320, 470), pixel(568, 220)]

test "his stick reaches any tower without covering it, wherever it is and in any window" (
  tower: Tower,
  across: i8,
  fallen: u8,
  hall: u8,
) {
  set_time_limit(120s)
  expect_pointed_out(tower, Int(across) * 100 / 128, Int(fallen) * 100 / 255, halls[hall % 4])
}

test "that's so at the middle and the very edges of the lens, from first to last" {
  set_time_limit(120s)
  for tower in Tower.all {
    for across in [-100, -99, 0, 99, 100] {
      for fallen in [0, 100] { expect_pointed_out(tower, across, fallen, halls[2]) }
    }
  }
}

test "it reaches the Cathedral when that's nearly flat, and leaves much of its width empty" {
  for hall in halls { expect_pointed_out(:cathedral, 69, 97, hall) }
}
