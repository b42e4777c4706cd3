import ../rules/players { Move, after_flick_at_seal, begun, make, read_next_card }
import ./orbit { Orbit }

fn words_after(edit shoot: Shoot, milliseconds: Int) -> List<Text> {
  shoot.advance(milliseconds)
  all(shoot).map(it => it.words)
}

test "hints lead the player through the first tower, and then stop" {
  var shoot = begun()
  expect words_after(edit shoot, 0) == ["Click the seal"]
  shoot.flick(Lure.seal.spot)
  expect words_after(edit shoot, 500) == []
  expect words_after(edit shoot, 500) == ["Arf!"]
  expect words_after(edit shoot, 1100) == []
  expect words_after(edit shoot, 925) == ["Now! Click a tower"]
  shoot.tip(:olaf)
  expect words_after(edit shoot, 1999) == []
  expect words_after(edit shoot, 1) == ["Unseen!"]
  _ = read_next_card(edit shoot)
  expect words_after(edit shoot, 0) == []
  shoot.tip(:needle)
  expect words_after(edit shoot, 1) == ["Caught on film!"]
}

test "a pebble's noise shows for 1.1 seconds from its landing" {
  (move, noise) =
    each((Move.lure(:gull), "Awk!"), (Move.lure(:bell), "Dong!"), (Move.flick(0, -70), "plip"))
  var shoot = begun()
  make(edit shoot, move)
  expect [899, 900, 1999, 2000].map(time => words_after(edit shoot, time - shoot.afternoon.now))
    == [[], [noise], [noise], []]
}

// Little Olaf is under at 9,563 ms, and his place comes into the lens at 10,562.
test "Close shave! replaces Unseen!, and stays long enough to be read" {
  var shoot = after_flick_at_seal(7563)
  shoot.tip(:olaf)
  expect words_after(edit shoot, 2998) == ["Unseen!"]
  expect words_after(edit shoot, 1) == ["Close shave!"]
  expect words_after(edit shoot, 1099) == ["Close shave!"]
  expect words_after(edit shoot, 1) == []
}

test "a close shave is called though the next tower is falling, and below the words for that" {
  var shoot = after_flick_at_seal(8000)
  shoot.tip(:olaf)
  shoot.advance(2000)
  shoot.tip(:wardrobe)
  expect words_after(edit shoot, 562) == ["Close shave!"]
  expect words_after(edit shoot, 300) == ["Close shave!", "Caught on film!"]
  expect all(shoot).map(it => it.above.y) == [30, 48]
}

// In letters 16 pixels high, the words are 85 wide.
test "on a small phone, the words for Little Olaf's close shave are all in the picture" {
  var shoot = after_flick_at_seal(8000)
  shoot.tip(:olaf)
  shoot.advance(2600)
  camera = Orbit().camera(pixel(320, 352))
  expect camera.project(all(shoot)[0].above).x > 320 - 43
  expect 250 < all(shoot)[0].center(camera, 16).x < 320 - 43
}

test "the second summer has no hints" {
  var shoot = begun(summer: :second)
  expect words_after(edit shoot, 0) == []
  shoot.flick(each(Lure.all).spot)
  expect words_after(edit shoot, 1000).size == 1 and words_after(edit shoot, 2200) == []
}

test "the hint doesn't urge a tower when he's about to turn back" {
  var shoot = begun()
  shoot.flick(Lure.seal.spot)

  // He turns back at 10,025 ms, and the Cathedral takes 4,200.
  expect words_after(edit shoot, 5825) == ["Now! Click a tower"]
  expect words_after(edit shoot, 1) == []
  expect words_after(edit shoot, 3174) == []
}

test "after any pebbles, any tower that's tipped on the hint goes unseen" (moves: [(Move, u8); 3]) {
  set_time_limit(120s)
  var shoot = begun()
  for (move, pause) in moves {
    if move is not :tip(_) { make(edit shoot, move) }
    for _ in 0..=pause % 8 {
      if not words_after(edit shoot, 700 + Int(pause)).has("Now! Click a tower") { continue }
      for tower in Tower.all {
        var obedient = copy shoot
        obedient.tip(tower)
        expect words_after(edit obedient, tower.fall_time).has("Unseen!")
      }
    }
  }
}
