test "facing the glacier, he has every tower in the picture" {
  expect Tower.all.all(tower => tower.is_in_view(glacier_bearing))
}

test "facing any lure, he has none" (lure: Lure, tower: Tower) {
  expect not tower.is_in_view(lure.spot.bearing())
}

test "as he pans east, the western towers leave the picture first" {
  expect Tower.all.filter(tower => tower.is_in_view(50 * degree)) == [:dowager, :wardrobe, :olaf]
}

test "a pebble has to land near a lure, or on its bearing, to count for it" {
  expect lure_of(Spot { east: 27, north: -5 }) == Lure.seal
  expect lure_of(Spot { east: 27, north: -4 }) is none
  expect lure_of(Spot { east: 54, north: -38 }) == Lure.seal
  expect lure_of(Spot { east: 54, north: -37 }) is none
}

test "the shore and the ice aren't water" {
  expect Lure.all.all(lure => is_water(lure.spot))
  expect is_water(Spot { east: 0, north: -150 })
  expect is_water(Spot { east: 75, north: 75 })
  expect not is_water(Spot { east: -90, north: -10 })
  expect not is_water(Spot { east: 0, north: 100 })
}

test "the mirror takes in 30 degrees on each side of straight behind, and any part counts" (
  tower: Tower,
  spins: i8,
) {
  for side in [-1, 1] {
    edge = tower.bearing + (180 + 360 * Int(spins) + 30 * side) * degree + side * tower.half_width()
    expect tower.framing(:second, edge, false) == :in_mirror
    expect tower.framing(:second, edge, true) == :in_mist
    expect tower.framing(:second, edge + side, false) == :out_of_shot
    expect tower.framing(:first, edge, false) == :out_of_shot
  }
}

test "the lens takes no notice of the mist" (tower: Tower, summer: Summer, is_misted: Bool) {
  expect tower.framing(summer, glacier_bearing, is_misted) == :in_shot
}

expect Framing.all.filter(it => it.is_on_film) == [:in_shot, :in_mirror]
