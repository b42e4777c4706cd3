import ../rules/compass { boat }
import ../rules/fjord { Lure }

test "the wave that's drawn gets to each thing just as the rules say that it does" (tower: Tower) {
  fall = Fall { tower, start: 500 }
  center = place_of(fall.splash()).origin
  for spot in Lure.all.map(lure => lure.spot) + [boat] {
    corners = wave(fall, fall.arrival(spot)).facets.flat_map(facet => facet.corners)
    reaches = corners.map(corner => (corner - center).xz().length())
    distance = (place_of(spot).origin - center).length()
    expect reaches.any(reach => reach > distance - 1)
    expect reaches.all(reach => reach <= distance + 1e-6)
  }
}

test "there's no wave before the tower is under, or once it has died away" {
  fall = Fall { tower: :olaf, start: 0 }
  expect [2000, 2100, 6400, 6480].map(time => wave(fall, time).facets.is_empty())
    == [true, false, false, true]
}

test "something afloat is lifted by a wave, and then settles where it was" {
  expect afloat(boat, [Hit { tower: :olaf, age: 200 }]).origin.y > 2
  expect afloat(boat, [Hit { tower: :cathedral, age: 2400 }]) == afloat(boat, [])
}
