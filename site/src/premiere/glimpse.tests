import ../rules/compass { degree }
import ../rules/players { olaf_tipped_at }

fn best_instant_of(film: Afternoon) -> Int? { best_instant(film, film.falls[0]) }

test "a glimpse is a fall that's in the lens for 1 to 499 ms" {
  expect [8562, 8563, 8600, 9061, 9062].map(time => best_instant_of(olaf_tipped_at(time)))
    == [none, some(10562), some(10599), some(10803), none]
}

// He pans to each bearing in turn, taking 100 ms. The Cathedral is tipped as he gets to the first.
fn cathedral_filmed_from(shots: [(Int, Int)]) -> Afternoon {
  var film = Afternoon(), aim = 0
  for (start, bearing) in shots {
    _ = film.pan(:ripple, (bearing - aim) * degree, 100, start)
    aim = bearing
  }

  while film.now < 1100 { film.tick() }
  expect film.tip(:cathedral)
  while film.now < 6000 { film.tick() }
  film
}

test "the best instant is the one nearest the middle, or the earliest if there's a tie" {
  (second_look, best) = each((19, 3100), (20, 2100), (21, 2100))
  shots = [(1000, 90), (2000, 20), (2200, 90), (3000, second_look), (3200, 90)]
  expect best_instant_of(cathedral_filmed_from(shots)) == best
}

test "two short looks at a fall add up" {
  once: List<(Int, Int)> = [(1000, 90), (2000, 20), (2300, 90)]
  expect best_instant_of(cathedral_filmed_from(once)) == 2100
  expect best_instant_of(cathedral_filmed_from(once + [(3000, 10), (3300, 90)])) is none
}
