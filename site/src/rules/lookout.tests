import ./compass { Spot }
import ./fjord { Lure, Tower }
import ./players { about_to_feint, begun, distract, read_next_card }

fn report_after(edit shoot: Shoot, milliseconds: Int) -> Text {
  shoot.advance(milliseconds)
  "{what_he_is_doing(shoot.afternoon)} {what_comes_next(shoot)}"
}

test "the lookout follows him through a whole shot" {
  var shoot = begun()
  expect report_after(edit shoot, 0) == "He is filming you. Only a pebble will move him."
  shoot.flick(Lure.seal.spot)
  expect report_after(edit shoot, 1000) == "He is filming you. Turns to the seal in 0.9 s"
  expect report_after(edit shoot, 1025) == "He is turning to the seal. Turns to you in 8.0 s"
  expect report_after(edit shoot, 1000) == "He is filming the seal. Turns to you in 7.0 s"
  shoot.tip(:cathedral)
  expect report_after(edit shoot, 48) == "He is filming the seal. The wave spins him in 6.2 s"
  expect report_after(edit shoot, 6200) == "He is going round! Turns to you in 4.3 s"
  expect report_after(edit shoot, 4300) == "He is turning to you. Only a pebble will move him."
}

test "it sees through a feint" {
  var shoot = begun()
  for tower in Tower.all[..3] {
    distract(edit shoot, :seal)
    shoot.tip(tower)
    _ = read_next_card(edit shoot)
  }

  shoot.flick(Lure.seal.spot)
  expect report_after(edit shoot, 2025) == "He is turning to the seal. A feint! Back in 2.1 s"
}

test "as he swings back in a feint, it counts down to his second look" {
  var shoot = about_to_feint()
  shoot.flick(Lure.seal.spot)
  expect report_after(edit shoot, 3500) == "He is filming the seal. A feint! Back in 0.7 s"
  expect report_after(edit shoot, 624) == "He is filming the seal. A feint! Back in 0.1 s"
  expect report_after(edit shoot, 1) == "He is turning to you. Turns to the seal in 2.2 s"
  expect report_after(edit shoot, 375) == "He is turning to you. Turns to the seal in 1.8 s"
  expect report_after(edit shoot, 500) == "He is turning to you. Turns to the seal in 1.3 s"
  expect report_after(edit shoot, 500) == "He is filming you. Turns to the seal in 0.8 s"
  expect report_after(edit shoot, 2000) == "He is filming the seal. Turns to you in 4.9 s"
}

// Little Olaf's wave reaches the boat 4,592 ms after he's tipped, and the second look is at 6,250.
test "a spin takes the line from his second look only if it comes sooner" {
  (tipped, next) = each((1000, "The wave spins him in 1.1 s"), (2000, "Turns to the seal in 1.8 s"))
  var shoot = about_to_feint()
  shoot.flick(Lure.seal.spot)
  shoot.advance(tipped)
  shoot.tip(:olaf)
  expect report_after(edit shoot, 4500 - tipped) == "He is turning to you. {next}"
}

test "he can feint at a ripple, and another pebble takes the place of his second look" {
  var shoot = about_to_feint()
  shoot.flick(Spot { east: 0, north: -70 })
  expect report_after(edit shoot, 4400) == "He is turning to you. Turns to a ripple in 2.4 s"
  shoot.flick(Lure.gull.spot)
  expect report_after(edit shoot, 1000) == "He is turning to you. Turns to the gull in 1.1 s"
  expect report_after(edit shoot, 3000) == "He is filming the gull. Turns to you in 3.0 s"
}

test "a ripple in front of the glacier is no cover, and one behind him is" {
  var near = begun(), far = begun()
  near.flick(Spot { east: 3, north: 60 })
  expect report_after(edit near, 3000) == "He is filming a ripple, and you. Turns to you in 2.1 s"
  far.flick(Spot { east: 0, north: -70 })
  expect report_after(edit far, 4000) == "He is filming a ripple. Turns to you in 1.9 s"
}
