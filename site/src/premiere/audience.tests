import ../rules/players { olaf_tipped_at, play }
import ../solid/camera { pixel }
import ./house { sketch_house }

test "they sleep through a film in which nothing falls" {
  film = play([]).0.afternoon
  for time in 0..film.now by 100 { expect reaction_at(film, time).applause == 0 }
  expect reaction_at(film, 0) == Reaction {}
  expect reaction_at(film, film.now) == Reaction { boredom: 1 }
}

test "they wake and applaud the instant that a tower does" {
  film = play([:olaf]).0.afternoon
  start = film.sightings[0].time
  expect reaction_at(film, start - 1) == Reaction { boredom: 1 }
  expect reaction_at(film, start) == Reaction { applause: 1 }
}

test "their applause dies away, and is over three seconds after the tower is under" {
  film = play([:cathedral]).0.afternoon
  under = film.sightings[0].fall.end()
  expect [0, 2300, 2650, 3000].map(after => reaction_at(film, under + after).applause)
    == [1, 1, 0.5, 0]
  for time in under + 3000..film.now by 100 { expect reaction_at(film, time).applause == 0 }
}

test "they groan for two seconds from a close shave, with their hands to their heads" {
  film = olaf_tipped_at(8000)
  expect [10561, 10562, 12561, 12562].map(time => reaction_at(film, time).groan > 0)
    == [false, true, true, false]
  expect reaction_at(film, 11000) == Reaction { groan: 1 }
  (calm, groaning) = (Reaction {}, reaction_at(film, 11000))
  expect sketch_house(pixel(320, 470), groaning, 1).solids.size
    > sketch_house(pixel(320, 470), calm, 1).solids.size + 100
}

// The screen is 686 by 514 pixels, and its bottom edge is 537 from the top of the hall.
fn is_anything_over_screen(reaction: Reaction) -> Bool {
  corners = sketch_house(pixel(1280, 700), reaction, 1).solids.flat_map(shape => shape.outline)
  corners.any(corner => (corner.x - 640).abs() < 343 and corner.y < 537)
}

test "nobody's in the way of the screen, until they throw their hats" {
  expect not is_anything_over_screen(Reaction {})
  expect is_anything_over_screen(Reaction { applause: 1 })
}

// The mirror's glass is from 308 to 597 pixels across, and its towers stand 460 from the top of the
// hall.
test "no hat is thrown across the towers in the mirror" {
  for tenths in 0..50 {
    house =
      sketch_house(pixel(1280, 700), Reaction { applause: 1 }, F64(tenths) / 10, has_mirror: true)
    expect house.solids.all(shape => shape.outline.all(it => it.y > 495 or not (308 < it.x < 597)))
  }
}
