import ./fjord { Lure, Tower }
import ./players { begun, distract, read_next_card }

fn report_after(edit shoot: Shoot, milliseconds: Int) -> Text {
  shoot.advance(milliseconds)
  "{what_he_is_doing(shoot.afternoon)} {what_comes_next(shoot)}"
}

test "the lookout follows him through a whole shot" {
  var shoot = begun()
  expect report_after(edit shoot, 0) == "He is filming you. Only a pebble will move him."
  shoot.flick(Lure.seal.spot)
  expect report_after(edit shoot, 1000) == "He is filming you. Turns to the seal in 0.9 s"
  expect report_after(edit shoot, 1025) == "He is turning to the seal. Turns to you in 8.0 s"
  expect report_after(edit shoot, 1000) == "He is filming the seal. Turns to you in 7.0 s"
  shoot.tip(:cathedral)
  expect report_after(edit shoot, 48) == "He is filming the seal. The wave spins him in 6.2 s"
  expect report_after(edit shoot, 6200) == "He is going round! Turns to you in 4.3 s"
  expect report_after(edit shoot, 4300) == "He is turning to you. Only a pebble will move him."
}

test "it sees through a feint" {
  var shoot = begun()
  for tower in Tower.all[..3] {
    distract(edit shoot, :seal)
    shoot.tip(tower)
    _ = read_next_card(edit shoot)
  }

  shoot.flick(Lure.seal.spot)
  expect report_after(edit shoot, 2025) == "He is turning to the seal. A feint! Back in 2.1 s"
}
