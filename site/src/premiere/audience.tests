import ../rules/players { play }

test "they sleep through a film in which nothing falls" {
  film = play([]).0.afternoon
  for time in 0..film.now by 100 { expect reaction(film, time).applause == 0 }
  expect reaction(film, 0) == Reaction {}
  expect reaction(film, film.now) == Reaction { boredom: 1 }
}

test "they wake and applaud the instant that a tower does" {
  film = play([:olaf]).0.afternoon
  start = film.sightings[0].time
  expect reaction(film, start - 1) == Reaction { boredom: 1 }
  expect reaction(film, start) == Reaction { applause: 1 }
}

test "their applause dies away, and is over three seconds after the tower is under" {
  film = play([:cathedral]).0.afternoon
  under = film.sightings[0].fall.end()
  expect [0, 2300, 2650, 3000].map(after => reaction(film, under + after).applause)
    == [1, 1, 0.5, 0]
  for time in under + 3000..film.now by 100 { expect reaction(film, time).applause == 0 }
}

// The screen is 686 by 514 pixels, and its bottom edge is 537 from the top of the hall.
fn is_anything_over_screen(mood: Reaction) -> Bool {
  corners = sketch_house(pixel(1280, 700), mood, 1).solids.flat_map(shape => shape.outline)
  corners.any(corner => (corner.x - 640).abs() < 343 and corner.y < 537)
}

test "nobody's in the way of the screen, until they throw their hats" {
  expect not is_anything_over_screen(Reaction {})
  expect is_anything_over_screen(Reaction { applause: 1 })
}
