import ./afternoon { Afternoon }
import ./compass { boat }
import ./players { Move, dare, needle_tipped_in_mist, play_until, scripted }
import ./shoot { Shoot }

type Glass = clear | misted | rubbed

fn glass_at(film: Afternoon, time: Int) -> Glass {
  still = film.still(time)
  if still.is_being_rubbed() { :rubbed } else if still.is_misted() { :misted } else { :clear }
}

// Each instant at which the glass changes, and what it changes to.
fn changes_in(film: Afternoon) -> List<(Int, Glass)> {
  var changes = List<(Int, Glass)>(), last = Glass.clear
  for time in 0..=film.now {
    glass = glass_at(film, time)
    if glass != last { changes.push((time, glass)) }
    last = glass
  }

  changes
}

test "the mirror is misted for five seconds from a wave's arrival, and rubbed for the last half" {
  film = scripted(:second, [(0, :lure(:gull)), (4000, :tip(:cathedral))], 20000).afternoon
  expect (film.falls[0].end(), film.falls[0].arrival(boat)) == (8200, 10248)
  expect changes_in(film) == [(10248, :misted), (14748, :rubbed), (15248, :clear)]
}

test "the first summer has no mist" {
  film = scripted(:first, [(0, :lure(:gull)), (4000, :tip(:cathedral))], 20000).afternoon
  expect changes_in(film) == []
}

test "Little Olaf's wave mists it for just as long" {
  film = scripted(:second, [(0, :lure(:seal)), (4000, :tip(:olaf))], 20000).afternoon
  expect changes_in(film) == [(8592, :misted), (13092, :rubbed), (13592, :clear)]
}

test "a second wave starts the five seconds again, and he rubs it once" {
  film = scripted(:second, [(0, :tip(:needle)), (2200, :tip(:olaf))], 20000).afternoon
  expect film.falls.map(fall => fall.arrival(boat)) == [4440, 6792]
  expect changes_in(film) == [(4440, :misted), (11292, :rubbed), (11792, :clear)]
}

test "a wave can cut his rubbing short, or come just as he finishes" {
  (tipped, arrival) = each((4608, 9200), (4848, 9440))
  film = scripted(:second, [(0, :tip(:needle)), (tipped, :tip(:olaf))], 20000).afternoon
  expect changes_in(film) == [
    (4440, :misted),
    (8940, :rubbed),
    (arrival, :misted),
    (arrival + 4500, :rubbed),
    (arrival + 5000, :clear),
  ]
}

test "a pebble doesn't wet it, even beside the boat" {
  film = scripted(:second, [(0, :flick(1, -1))], 8000).afternoon
  expect film.pebbles.size == 1 and changes_in(film) == []
}

test "the mist waits behind a card" {
  var shoot = scripted(:second, [(0, :tip(:needle))], 7739)
  shoot.advance(each(1, 3400))
  expect shoot.card is not none and shoot.afternoon.now == 7740
  expect glass_at(shoot.afternoon, shoot.afternoon.now) == :misted
  play_until(edit shoot, 12000)
  expect changes_in(shoot.afternoon) == [(4440, :misted), (8940, :rubbed), (9440, :clear)]
}

test "the film doesn't wait for the mirror to clear, and the next afternoon starts dry" {
  film = dare(:second).afternoon
  expect (film.falls[6].arrival(boat), film.now) == (103692, 106992)
  expect glass_at(film, film.now) == :misted
  expect glass_at(Shoot(summer: :second).afternoon, 0) == :clear
}

test "a tower that falls in the misted mirror is neither caught nor a close shave" {
  moves = [(0, Move.lure(:seal)), (4000, :tip(:olaf)), (10000, :tip(:needle))]
  film = scripted(:second, moves, 20000).afternoon
  expect [11500, 12500].all(
    time => film.falls[1].tower.is_in_mirror(:second, film.still(time).heading)
  )
  expect film.sightings == [] and film.shaves == []
}

test "as the mirror clears, it catches a tower that's still falling, or just misses one that's under" {
  (tipped, caught_at, shaved_at) = each(
    (7300, List<Int>()[..], [9592][..]),
    (7392, [], [9592]),
    (7393, [9592], []),
    (9591, [9592], []),
    (9593, [9593], []),
  )
  film = needle_tipped_in_mist(tipped)
  expect film.sightings[1..].map(it => it.time) == caught_at
  expect film.shaves.map(it => it.time) == shaved_at
}

test "the mirror catches a tower until the wave arrives, and then only the lens does" {
  (tipped, caught_at) = each((8591, 8591), (8592, 9578))
  moves = [(0, Move.lure(:seal)), (4000, :tip(:olaf)), (tipped, Move.tip(:needle))]
  expect scripted(:second, moves, 13000).afternoon.sightings.map(it => it.time) == [caught_at]
}

test "a wave that swings the mirror across a place just too late has misted it, so that's no shave" {
  moves = [(0, Move.lure(:gull)), (3500, :tip(:olaf)), (5750, :tip(:wardrobe))]
  film = scripted(:second, moves, 12000).afternoon
  (fall, still) = (film.falls[1], film.still(8615))
  expect fall.end() == 8350
    and fall.tower.is_in_mirror(:second, still.heading)
    and still.is_misted()
  expect film.sightings == [] and film.shaves == []
}
