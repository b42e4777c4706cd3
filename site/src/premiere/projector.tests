import ../pointing/hold { hold_at }
import ../pointing/placard { placard_lines }
import ../rules/fjord { Summer, Tower }
import ../rules/players {
  Move, after_flick_at_seal, begun, olaf_tipped_at, play, read_next_card, scripted,
}
import ./commentary { applauded }

// The instants that are shown, at four frames a second.
fn frames_of(film: Afternoon) -> List<Int> {
  var projector = Projector(), frames = List<Int>()
  while not projector.has_finished(film) {
    projector.run(film, 250)
    frames.push(projector.time)
  }

  frames
}

test "the film opens on its title, and runs to the last instant of the afternoon" {
  film = play([]).0.afternoon
  frames = frames_of(film)
  expect frames[15..18] == [0, 325, 650]
  expect frames.last() == Int(film.now)
}

test "a tower that he caught is shown from its first instant, in slow motion" {
  film = play([:needle]).0.afternoon
  start = film.sightings[0].time
  frames = frames_of(film).filter(time => start <= time < start + 2200)
  expect frames[..2] == [start, start + 137] and frames.size == 17
}

test "ten minutes in which nothing happens go by in ten seconds" {
  var shoot = begun()
  shoot.advance(600_000)
  expect frames_of(shoot.afternoon).count(time => time > 0) <= 40
}

// Runs the film to its end, and gives the instant of each hold.
fn holds_in(film: Afternoon, take projector: Projector, frame_time: Size) -> List<Int> {
  var holds = List<Int>()
  while not projector.has_finished(film) {
    (time, was_holding) = (Int(projector.time), projector.is_holding())
    projector.run(film, frame_time)
    if projector.is_holding() and (projector.time > time or not was_holding) {
      holds.push(projector.time)
    }
  }

  holds
}

test "however slow the screen is, the film holds once for a glimpse, and not for a longer look" {
  set_time_limit(120s)
  (tipped, holds) = each((8562, List<Int>()), (8600, [10599]), (9061, [10803]), (9062, []))
  film = olaf_tipped_at(tipped)
  for frame_time in [16, 250, 1499, 9000] {
    expect holds_in(film, Projector(), frame_time) == holds
  }

  expect (applauded(film, 10599) is none) == (tipped == 8562)
}

fn at_start_of_hold(film: Afternoon) -> Projector {
  var projector = Projector()
  while not projector.is_holding() { projector.run(film, 250) }
  projector
}

test "a hold lasts for a second and a half, and the rest of that frame's time runs the film on" {
  film = olaf_tipped_at(9061)
  var projector = at_start_of_hold(film)
  projector.run(film, 1499)
  expect projector.time == 10803 and projector.is_holding()
  projector.run(film, 101)
  expect projector.time == 10803 + 55 and not projector.is_holding()
}

test "winding ends a hold, and running through that instant holds it again" {
  (time, holds) = each((9000, [10599][..]), (10599, [10599]), (10600, []), (12000, []))
  film = olaf_tipped_at(8600)
  var projector = at_start_of_hold(film)
  projector.run(film, 500)
  projector.wind_to(film, time)
  expect not projector.is_holding() and holds_in(film, projector, 250) == holds
  projector.run(film, 1)
  expect (projector.time > time) == (time != 10599)
}

// He sees Little Olaf start to go as he turns away, and Olaf's wave spins him past the Cathedral.
test "each of two glimpses is held, though one is at the very start of its fall" {
  set_time_limit(120s)
  var shoot = after_flick_at_seal(2300)
  shoot.tip(:olaf)
  shoot.advance(2000)
  shoot.tip(:cathedral)
  _ = read_next_card(edit shoot)
  expect holds_in(shoot.afternoon, Projector(), each(16, 250, 60000)) == [2300, 7925]
}

test "the film holds once on a sliver, and not on a tower whose middle is in the mirror" {
  set_time_limit(120s)
  (summer, flick, tipped, tower, holds) = each(
    (Summer.second, Move.lure(:seal), 4000, Tower.bishop, [4000][..]),
    (Summer.second, Move.lure(:seal), 4000, Tower.needle, List<Int>()[..]),
    (Summer.second, Move.lure(:bell), 4000, Tower.dowager, List<Int>()[..]),
    (Summer.first, Move.flick(40, 17), 3100, Tower.olaf, [3100][..]),
  )
  film = scripted(summer, [(0, flick), (tipped, :tip(tower))], 16000).afternoon
  expect film.was_caught(tower)
  for frame_time in [16, 250, 9000] { expect holds_in(film, Projector(), frame_time) == holds }
}

test "the film holds on a sliver in the mirror, with the words for it" {
  film = scripted(:second, [(0, :flick(-50, -30)), (3200, :tip(:olaf))], 12000).afternoon
  expect film.sightings.map(it => it.time) == [3200] and holds_in(film, Projector(), 250) == [3200]
  expect Tower.olaf.is_in_mirror(:second, film.still(3200).heading)
  expect hold_at(film, 3200).map(placard_lines) == ["Little Olaf,", "at the very edge"]
}
