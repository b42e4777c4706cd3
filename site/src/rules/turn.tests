const pan = Turn { start: 1000, duration: 1000, sweep: 8000, cause: :pan(:ripple) }

test "a turn eases from nothing to its whole sweep" {
  expect [0, 1000, 1250, 1500, 2000, 9000].map(time => pan.swept(time))
    == [0, 0, 1250, 4000, 8000, 8000]
}

test "it's signaled from a second before it starts until it ends" {
  expect [-1, 0, 1999, 2000].map(time => pan.is_signaled(time)) == [false, true, true, false]
}

test "turns that overlap add up" {
  spin = Turn { start: 500, duration: 2000, sweep: -36000, cause: :spin }
  expect heading([pan, spin], 1500) == 4000 - 18000
}
