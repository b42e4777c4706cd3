import ./compass { boat }
import ./fjord { Lure }

// The Cathedral goes under at 5,200 ms, 64 m north of the boat and 87 m from the seal.
const cathedral = Fall { tower: :cathedral, start: 1000 }

test "a wave reaches the boat, and only later the seal" {
  expect hits([cathedral], boat, 7247) == []
  expect hits([cathedral], boat, 7248) == [Hit { tower: :cathedral, age: 0 }]
  expect hits([cathedral], Lure.seal.spot, 7983) == []
  expect hits([cathedral], Lure.seal.spot, 8000) == [Hit { tower: :cathedral, age: 16 }]
}

test "no wave dies before it has reached every prop" (tower: Tower, lure: Lure) {
  expect Fall { tower, start: 0 }.splash().distance_to(lure.spot) < wave_range - 15
}
