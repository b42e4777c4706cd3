import ./compass { boat }
import ./fjord { Lure }

// The Cathedral goes under at 5,200 ms, 64 m north of the boat and 87 m from the seal.
const cathedral = Fall { tower: :cathedral, start: 1000 }

test "a wave reaches the boat, and only later the seal" {
  expect hits([cathedral], boat, 7247) == []
  expect hits([cathedral], boat, 7248) == [Hit { tower: :cathedral, age: 0 }]
  expect hits([cathedral], Lure.seal.spot, 7983) == []
  expect hits([cathedral], Lure.seal.spot, 8000) == [Hit { tower: :cathedral, age: 16 }]
}

test "no wave dies before it has reached every prop" (tower: Tower, lure: Lure) {
  expect Fall { tower, start: 0 }.splash().distance_to(lure.spot) < wave_range - 15
}

test "each of two waves keeps its own tower and age" {
  // Little Olaf goes under at 7,200 ms, 81 m from the boat.
  falls = [cathedral, Fall { tower: :olaf, start: 5200 }]
  expect hits(falls, boat, 9791) == [Hit { tower: :cathedral, age: 2543 }]
  expect hits(falls, boat, 9800)
    == [Hit { tower: :cathedral, age: 2552 }, Hit { tower: :olaf, age: 8 }]
}

test "a wave sets out from where the middle of its tower lands" {
  expect [Tower.needle, :cathedral, :olaf].map(tower => Fall { tower, start: 0 }.splash())
    == [Spot { east: -34, north: 62 }, Spot { east: 0, north: 64 }, Spot { east: 39, north: 72 }]
}
