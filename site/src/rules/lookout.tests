import ./compass { Spot }
import ./fjord { Lure, Tower }
import ./players {
  Move, about_to_feint, after_flick_at_seal, begun, dead_ahead, distract, make, read_next_card,
  scripted,
}

fn report_after(edit shoot: Shoot, milliseconds: Int) -> Text {
  shoot.advance(milliseconds)
  "{what_he_is_doing(shoot.afternoon)} {what_comes_next(shoot)}"
}

test "the lookout follows him through a whole shot" {
  var shoot = begun()
  expect report_after(edit shoot, 0) == "He is filming you. Only a pebble will move him."
  shoot.flick(Lure.seal.spot)
  expect report_after(edit shoot, 1000) == "He is filming you. Turns to the seal in 0.9 s"
  expect report_after(edit shoot, 1025) == "He is turning to the seal. Turns to you in 8.0 s"
  expect report_after(edit shoot, 1000) == "He is filming the seal. Turns to you in 7.0 s"
  shoot.tip(:cathedral)
  expect report_after(edit shoot, 48) == "He is filming the seal. The wave spins him in 6.2 s"
  expect report_after(edit shoot, 6200) == "He is going round! Turns to you in 4.3 s"
  expect report_after(edit shoot, 4300) == "He is turning to you. Only a pebble will move him."
}

test "it sees through a feint" {
  var shoot = begun()
  for tower in Tower.all[..3] {
    distract(edit shoot, :seal)
    shoot.tip(tower)
    _ = read_next_card(edit shoot)
  }

  shoot.flick(Lure.seal.spot)
  expect report_after(edit shoot, 2025) == "He is turning to the seal. A feint! Back in 2.1 s"
}

test "as he swings back in a feint, it counts down to his second look" {
  var shoot = about_to_feint()
  shoot.flick(Lure.seal.spot)
  expect report_after(edit shoot, 3500) == "He is filming the seal. A feint! Back in 0.7 s"
  expect report_after(edit shoot, 624) == "He is filming the seal. A feint! Back in 0.1 s"
  expect report_after(edit shoot, 1) == "He is turning to you. Turns to the seal in 2.2 s"
  expect report_after(edit shoot, 375) == "He is turning to you. Turns to the seal in 1.8 s"
  expect report_after(edit shoot, 500) == "He is turning to you. Turns to the seal in 1.3 s"
  expect report_after(edit shoot, 500) == "He is filming you. Turns to the seal in 0.8 s"
  expect report_after(edit shoot, 2000) == "He is filming the seal. Turns to you in 4.9 s"
}

// Little Olaf's wave reaches the boat 4,592 ms after he's tipped, and the second look is at 6,250.
test "a spin takes the line from his second look only if it comes sooner" {
  (tipped, next) = each((1000, "The wave spins him in 1.1 s"), (2000, "Turns to the seal in 1.8 s"))
  var shoot = about_to_feint()
  shoot.flick(Lure.seal.spot)
  shoot.advance(tipped)
  shoot.tip(:olaf)
  expect report_after(edit shoot, 4500 - tipped) == "He is turning to you. {next}"
}

test "he can feint at a ripple, and another pebble takes the place of his second look" {
  var shoot = about_to_feint()
  shoot.flick(Spot { east: 0, north: -70 })
  expect report_after(edit shoot, 4400) == "He is turning to you. Turns to a ripple in 2.4 s"
  shoot.flick(Lure.gull.spot)
  expect report_after(edit shoot, 1000) == "He is turning to you. Turns to the gull in 1.1 s"
  expect report_after(edit shoot, 3000) == "He is filming the gull. Turns to you in 3.0 s"
}

test "a ripple in front of the glacier is no cover, and one behind him is" {
  var near = begun(), far = begun()
  near.flick(Spot { east: 3, north: 60 })
  expect report_after(edit near, 3000) == "He is filming a ripple, and you. Turns to you in 2.1 s"
  far.flick(Spot { east: 0, north: -70 })
  expect report_after(edit far, 4000) == "He is filming a ripple. Turns to you in 1.9 s"
}

test "a pebble dead ahead needs no turn there or back, so there's no countdown to one" {
  var shoot = each(begun(), about_to_feint())
  turns = copy shoot.afternoon.turns
  shoot.flick(dead_ahead)
  for _ in 0..80 {
    expect report_after(edit shoot, 100) == "He is filming you. Only a pebble will move him."
  }

  expect shoot.afternoon.turns == turns
}

test "nor does he need a turn back, once a pebble dead ahead has drawn him from the seal" {
  var shoot = begun()
  distract(edit shoot, :seal)
  shoot.flick(dead_ahead)
  expect report_after(edit shoot, 1000) == "He is filming the seal. Turns to you in 0.9 s"
  expect report_after(edit shoot, 1000) == "He is turning to you. Only a pebble will move him."
}

table cause_named(words: Str) -> Cause? {
  "The wave spins him"              => Cause.spin
  "Turns to you" or "A feint! Back" => Cause.pan(:glacier)
  "Turns to the gull"               => Cause.pan(:lure(:gull))
  "Turns to the bell"               => Cause.pan(:lure(:bell))
  "Turns to the seal"               => Cause.pan(:lure(:seal))
  "Turns to a ripple"               => Cause.pan(:ripple)
  else                              => none
}

fn is_left_alone(film: Afternoon, from: Int, to: Int) -> Bool {
  film.pebbles.all(pebble => not (from <= pebble.landing() < to))
    and film.falls.all(fall => not (from <= fall.start < to) and not (from <= fall.end() < to))
}

// Holds the words that were on the page at `time` against what the finished film shows.
fn expect_came_true(words: Str, time: Int, film: Afternoon) {
  later = film.turns.filter(turn => turn.start > time)
  first = later.map(turn => Int(turn.start)).min() else Int.max_value()
  (name, some(count)) = words.cut_text(" in ") else {
    expect words == "Only a pebble will move him."
    if is_left_alone(film, time, first) { expect later == [] }
    return
  }

  due = time + 100 * (count.replace(".", "").replace(" s", "").to_int() else panic("no number"))
  if is_left_alone(film, time, min(first, due)) {
    expect due - 100 < first <= due
    expect later.any(turn => turn.start == first and cause_named(name) == turn.cause)
  }
}

test "in any play, the countdown comes true unless a pebble or a tower comes first" (
  is_wary: Bool,
  moves: [(Move, u8); 12],
) {
  set_time_limit(120s)
  var shoot = if is_wary { about_to_feint() } else { begun() }
  var said = List<(Int, Text)>()
  for (move, pause) in moves {
    make(edit shoot, move)
    for _ in 0..=10 + pause % 50 {
      said.push((shoot.afternoon.now, what_comes_next(shoot)))
      shoot.advance(97)
    }
  }

  shoot.advance(30000)
  for (time, words) in said { expect_came_true(words, time, shoot.afternoon) }
}

test "a pebble due north draws him from the seal to you, and not to a ripple" {
  var shoot = after_flick_at_seal(4000)
  shoot.flick(dead_ahead)
  expect report_after(edit shoot, 1000) == "He is filming the seal. Turns to you in 0.9 s"
  expect report_after(edit shoot, 2025) == "He is filming you. Only a pebble will move him."
  expect report_after(edit shoot, 60000) == "He is filming you. Only a pebble will move him."
}

test "a pebble beyond the seal, on its bearing, has him film the seal, and tires him of it" {
  var shoot = scripted(:first, [(0, :flick(54, -38))], 4000)
  expect what_he_is_doing(shoot.afternoon) == "He is filming the seal."
  expect shoot.cameraman.patience(:lure(:seal)) == 6000
  shoot.advance(9000)
  expect shoot.afternoon.turns.last()?.start == 10025
}

test "a pebble beyond the gull that he's filming doesn't stop an unseen fall from holding him" {
  moves = [(0, Move.lure(:gull)), (3000, :flick(-54, 3)), (4000, :tip(:olaf))]
  turns = scripted(:first, moves, 20000).afternoon.turns
  expect turns.first_where(turn => turn.cause == :pan(:glacier))?.start == 12892
}
