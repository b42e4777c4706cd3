test "bearings run clockwise from north" {
  expect Spot { east: 0, north: 5 }.bearing() == 0
  expect Spot { east: 5, north: 0 }.bearing() == 90 * degree
  expect Spot { east: -5, north: -5 }.bearing() == 225 * degree
}

test "a sweep goes the shorter way, however many times he has been spun" {
  expect sweep_between(350 * degree, 10 * degree) == 20 * degree
  expect sweep_between(10 * degree, 350 * degree) == -20 * degree
  expect sweep_between(3 * full_turn + 140 * degree, 0) == -140 * degree
}

expect Spot { east: 1, north: 2 }.distance_to(Spot { east: 4, north: -2 }) == 5
