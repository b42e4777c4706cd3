import ../rules/compass { degree }
import ../rules/players { needle_tipped_in_mist, olaf_tipped_at, run_to, scripted }

fn held_instant_of(film: Afternoon) -> Int? { glimpse_of(film, film.falls[0])?.instant }

test "a fall that's on film for 1 to 499 ms is a glimpse, and a longer look at its middle isn't" {
  expect [8562, 8563, 8600, 9061, 9062].map(time => held_instant_of(olaf_tipped_at(time)))
    == [none, some(10562), some(10599), some(10803), none]
}

// He pans to each bearing in turn, taking 100 ms. The Cathedral is tipped as he gets to the first.
fn cathedral_filmed_from(shots: [(Int, Int)], summer: Summer = :first) -> Afternoon {
  var film = Afternoon(summer: summer), aim = 0
  for (start, bearing) in shots {
    _ = film.pan(:ripple, (bearing - aim) * degree, 100, start)
    aim = bearing
  }

  run_to(edit film, 1100)
  expect film.tip(:cathedral)
  run_to(edit film, 6000)
  film
}

test "the best instant is the one nearest the middle, or the earliest if there's a tie" {
  (second_look, best) = each((19, 3100), (20, 2100), (21, 2100))
  shots = [(1000, 90), (2000, 20), (2200, 90), (3000, second_look), (3200, 90)]
  expect held_instant_of(cathedral_filmed_from(shots)) == best
}

test "two short looks at a fall add up" {
  once: List<(Int, Int)> = [(1000, 90), (2000, 20), (2300, 90)]
  expect held_instant_of(cathedral_filmed_from(once)) == 2100
  expect held_instant_of(cathedral_filmed_from(once + [(3000, 10), (3300, 90)])) is none
}

// The instants of the first fall that have it in the lens, and those that have it in the mirror.
fn instants_shown(film: Afternoon) -> (List<Int>, List<Int>) {
  Fall { tower, start } = film.falls[0]
  times = List.filled_by(tower.fall_time, passed => start + passed)
  (
    times.filter(time => tower.is_in_view(heading(film.turns, time))),
    times.filter(time => tower.is_in_mirror(film.summer, heading(film.turns, time))),
  )
}

test "a fall that only crosses the mirror is a glimpse, and is best in the middle of that" {
  film = scripted(
    :second,
    [(0, :lure(:seal)), (4000, :lure(:gull)), (6000, :tip(:needle))],
    20000,
  ).afternoon
  (in_lens, in_mirror) = instants_shown(film)
  expect in_lens == [] and in_mirror == List.filled_by(437, passed => 6000 + passed)
  expect held_instant_of(film) == 6234
}

test "a fall that's in the mirror and then the lens is caught once, and is no glimpse" {
  film = scripted(:second, [(0, :lure(:seal)), (10100, :tip(:needle))], 20000).afternoon
  (in_lens, in_mirror) = instants_shown(film)
  expect (in_mirror.size, in_lens.size) == (80, 1336)
  expect film.sightings.map(it => it.time) == [10100] and held_instant_of(film) is none
}

test "time in the lens and time in the mirror add up" {
  shots = [(1000, 90), (2000, 20), (2300, 90), (3000, 170), (3300, 90)]
  expect held_instant_of(cathedral_filmed_from(shots)) == 2100
  expect held_instant_of(cathedral_filmed_from(shots, summer: :second)) is none
}

test "the best instant is the fewest degrees from either middle, or the earliest in a tie" {
  (second_look, best) = each((161, 3100), (160, 2100), (159, 2100))
  shots = [(1000, 90), (2000, 20), (2200, 90), (3000, second_look), (3200, 90)]
  expect held_instant_of(cathedral_filmed_from(shots, summer: :second)) == best
}

// The Cathedral is in the lens up to 43 degrees from its middle, and in the mirror only up to 38.
test "an instant that just misses the mirror isn't held, though it's nearer a middle" {
  shots = [(1000, 90), (2000, 42), (2200, 90), (3000, 140), (3200, 90)]
  expect held_instant_of(cathedral_filmed_from(shots, summer: :second)) == 2100
}

test "time in a misted mirror doesn't count, and the film never holds on it" {
  (tipped, best) = each((7392, none), (7393, some(9592)), (7891, some(9592)), (7892, none))
  film = needle_tipped_in_mist(tipped)
  expect glimpse_of(film, film.falls[1])?.instant == best
}

// He gets to this bearing as the Cathedral is tipped, and stays there.
test "a long look is a sliver just when the tower's middle is outside, and an edge is inside" {
  (summer, bearing, is_sliver) = each(
    (Summer.first, 3500, false),
    (Summer.first, 3501, true),
    (Summer.first, -3500, false),
    (Summer.first, -3501, true),
    (Summer.second, 15000, false),
    (Summer.second, 14999, true),
    (Summer.second, -15000, false),
    (Summer.second, -14999, true),
  )
  var film = Afternoon(summer: summer)
  _ = film.pan(:ripple, bearing, 100, 1000)
  run_to(edit film, 1100)
  expect film.tip(:cathedral)
  run_to(edit film, 6000)
  expect film.was_caught(:cathedral)
  expect glimpse_of(film, film.falls[0])
    == if is_sliver { Glimpse { instant: 1100, is_sliver } } else { none }
}

test "a short look can be a sliver too, and a moment of the tower's middle makes it no sliver" {
  (shots, glimpse) = each<(List<(Int, Int)>, Glimpse?)>(
    ([(1000, 90), (2000, 40), (2200, 90)], Glimpse { instant: 2100, is_sliver: true }),
    ([(1000, 90), (2000, 35), (2200, 90)], Glimpse { instant: 2100, is_sliver: false }),
    ([(1000, 40), (3000, 36), (3200, 40)], Glimpse { instant: 3100, is_sliver: true }),
    ([(1000, 40), (3000, 35), (3100, 40)], none),
  )
  film = cathedral_filmed_from(shots)
  expect glimpse_of(film, film.falls[0]) == glimpse
}

// Little Olaf's wave mists the mirror until 9,592 ms. The Cathedral is tipped in its very middle.
test "a tower's middle doesn't count while the mirror is misted" {
  var film = Afternoon(summer: :second)
  expect film.tip(:olaf)
  _ = film.pan(:ripple, 180 * degree, 100, 1000)
  _ = film.pan(:ripple, -35 * degree, 100, 9000)
  run_to(edit film, 8000)
  expect film.tip(:cathedral)
  run_to(edit film, 13000)
  expect glimpse_of(film, film.falls[1]) == Glimpse { instant: 9592, is_sliver: true }
}
