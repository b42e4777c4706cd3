import random
import ../premiere/commentary { review }
import ./fjord { Lure }
import ./players {
  Move, about_to_feint, after_flick_at_seal, after_posing_with, begun, dare, dead_ahead, distract,
  make, pans_of, play, olaf_tipped_at, read_next_card, scripted,
}

test "a careful glacier gets all seven past him, and his suspicion grows with each" {
  (shoot, cards) = play([])
  expect shoot.is_over() and shoot.afternoon.sightings == []
  expect cards == [
    :missed(1, 7), :missed(2, 6), :missed(3, 5), :missed(4, 4), :missed(5, 3), :missed(6, 2),
    :nothing_left,
  ]
  expect cards[0].lines().1 == "He could have sworn there were seven."
}

test "each of a careful glacier's cards has its own words" {
  expect play([]).1.map(card => card.lines().0) == [
    "Odd.",
    "He counts them again.",
    "A cunning plan!",
    "He begins to suspect the seal.",
    "“I know what you are doing,” he tells the ice.",
    "One tower remains.",
    "There had been a glacier here.",
  ]
}

test "he gets used to catching towers" {
  expect after_posing_with(Tower.all[..6]).1[1..4].map(card => card.lines().0)
    == ["The Bishop, in the can.", "The Organ, in perfect focus.", "The Cathedral too."]
}

test "a tower that he catches delights him, and doesn't make him suspicious" {
  (_, cards) = play([:cathedral, :olaf])
  expect cards[..2] == [:caught(:cathedral, 1), :missed(1, 6)]
  expect cards[6] == :caught(:olaf, 2)
}

test "two towers in one look earn one card" {
  var shoot = begun()
  distract(edit shoot, :seal)
  shoot.tip(:olaf)
  shoot.advance(2000)
  shoot.tip(:needle)
  expect read_next_card(edit shoot) == :missed(1, 7)
  shoot.advance(10000)
  expect shoot.card is none
}

test "a catch and a miss earn one card too, which is for the catch" {
  var shoot = begun()
  shoot.tip(:needle)
  distract(edit shoot, :seal)
  shoot.advance(4100)
  shoot.tip(:olaf)
  expect read_next_card(edit shoot) == :caught(:needle, 1) and shoot.cameraman.suspicion == 0
}

// He gets to the seal at 3,025 ms, and signals his turn back at 9,025.
test "a tower that goes under unseen holds him, unless he has signaled his turn back" {
  (tipped, turns_back) = each((7025, 15917), (7026, 10025))
  var shoot = begun()
  shoot.flick(Lure.seal.spot)
  shoot.advance(tipped)
  shoot.tip(:olaf)
  expect read_next_card(edit shoot) == :missed(1, 7)
  expect shoot.afternoon.turns.any(
    turn => turn.cause == :pan(:glacier) and turn.start == turns_back
  )
}

test "a pebble can be flicked during every fall, and until the last tower is under" {
  var shoot = begun()
  for tower in Tower.all {
    shoot.tip(tower)
    expect shoot.can_flick()
    shoot.advance(tower.fall_time - 1)
    expect shoot.can_flick()
    shoot.advance(1)
    expect shoot.can_flick() == (tower != :olaf)
  }
}

// Tips the towers that are standing in front of him, except for one.
fn with_only(last: Tower, take shoot: Shoot) -> Shoot {
  for tower in Tower.all.filter(it => it != last and shoot.afternoon.is_standing(it)) {
    shoot.tip(tower)
    _ = read_next_card(edit shoot)
  }

  shoot
}

test "a second pebble saves the last tower, and none is flicked once it's under" {
  var shoot = with_only(:cathedral, begun())
  shoot.flick(Lure.seal.spot)
  shoot.advance(7025)
  expect what_comes_next(shoot) == "Turns to you in 3.0 s"
  shoot.tip(:cathedral)
  shoot.advance(500)
  shoot.flick(Lure.seal.spot)
  for wait in [3700, 1, 5000] {
    shoot.advance(wait)
    shoot.flick(Lure.gull.spot)
  }

  expect shoot.afternoon.pebbles.size == 2
  expect read_next_card(edit shoot).lines().0 == "There had been a glacier here."
  expect shoot.is_over() and not shoot.afternoon.was_caught(:cathedral)
  expect review(shoot.afternoon.sightings.size).0 == "Pym Triumphant"
}

test "he answers a pebble that's in the air as the last tower goes under, and then takes stock" {
  var shoot = with_only(:cathedral, begun())
  shoot.tip(:cathedral)
  shoot.advance(4199)
  shoot.flick(Lure.seal.spot)
  flicked_at = shoot.afternoon.now
  expect read_next_card(edit shoot) == :caught(:cathedral, 7) and shoot.is_over()
  expect pans_of(shoot) == [:lure(:seal), :glacier]
  expect shoot.afternoon.now - flicked_at == 11150 + 700
}

test "if the last pebble brings a feint, the last card waits for the second look that he signals" {
  var shoot = with_only(:bishop, about_to_feint())
  pans = pans_of(shoot)
  shoot.tip(:bishop)
  shoot.advance(2799)
  shoot.flick(Lure.seal.spot)
  expect read_next_card(edit shoot) == :caught(:bishop, 4) and shoot.is_over()
  expect pans_of(shoot) == pans + [:lure(:seal), :glacier, :lure(:seal), :glacier]
}

test "whatever is flicked around the last fall, he makes every turn, and the premiere comes" (
  is_wary: Bool,
  moves: [Move; 3],
  last_target: Lure?,
  last_pause: u8,
) {
  set_time_limit(120s)
  var shoot = with_only(:bishop, if is_wary { about_to_feint() } else { begun() })
  for move in moves.filter(it => it is not :tip(_)) { make(edit shoot, move) }
  shoot.tip(:bishop)
  shoot.advance(2799 - 10 * Int(last_pause))
  shoot.flick(last_target?.spot else dead_ahead)
  _ = read_next_card(edit shoot)
  expect shoot.is_over() and shoot.afternoon.turns.all(turn => turn.end() <= shoot.afternoon.now)
  expect what_comes_next(shoot) == "Only a pebble will move him."
}

test "nothing happens behind a card" {
  var shoot = Shoot()
  shoot.tip(:olaf)
  shoot.advance(3399)
  expect shoot.afternoon.now == 0 and shoot.afternoon.falls == [] and shoot.card is not none
  shoot.advance(101)
  expect shoot.afternoon.now == 100 and shoot.card is none
}

test "pebbles go one at a time, and only into the water" {
  var shoot = begun()
  shoot.flick(Spot { east: 200, north: 0 })
  shoot.flick(Lure.seal.spot)
  shoot.advance(1899)
  shoot.flick(Lure.bell.spot)
  shoot.advance(1)
  shoot.flick(Lure.gull.spot)
  expect shoot.afternoon.pebbles.map(pebble => pebble.target) == [Lure.seal.spot, Lure.gull.spot]
}

// Whether he'll do and think just the same, with or without a pebble due north now.
fn is_unmoved_by_pebble_due_north(take left_alone: Shoot) -> Bool {
  var pelted = copy left_alone
  pelted.flick(dead_ahead)
  expect pelted.afternoon.pebbles.size == left_alone.afternoon.pebbles.size + 1
  pelted.advance(15000)
  left_alone.advance(15000)
  pelted.cameraman == left_alone.cameraman and pelted.afternoon.turns == left_alone.afternoon.turns
}

// He signals his turn back at 9,025 ms, and has made it by 11,150.
test "a pebble due north changes nothing once he has signaled his turn back" {
  for time in [1900, 8124] {
    expect not is_unmoved_by_pebble_due_north(after_flick_at_seal(time))
  }

  for time in 8125..12000 by 250 {
    expect is_unmoved_by_pebble_due_north(after_flick_at_seal(time))
  }
}

// His glance starts at 1,900 ms, he signals his second look at 5,250, and it starts at 6,250.
test "a pebble due north changes nothing in a feint, even if it lands as he signals his second look" {
  var shoot = about_to_feint()
  shoot.flick(Lure.seal.spot)
  shoot.advance(each(1900, 3000, 4125, 4350, 4351, 5250))
  expect is_unmoved_by_pebble_due_north(shoot)
}

test "wherever it lands due north, a pebble doesn't tire him of ripples" {
  var shoot = after_flick_at_seal(4000)
  shoot.flick(Spot { east: 0, north: each(0, 1, 60, 91) })
  shoot.advance(9000)
  expect pans_of(shoot) == [:lure(:seal), :glacier] and shoot.cameraman.patience(:ripple) == 2600
}

test "however the glacier fools about, he comes back to it, and the afternoon can end" (
  moves: [Move; 16],
) {
  set_time_limit(120s)
  var shoot = begun()
  for move in moves { make(edit shoot, move) }
  shoot.advance(30000)
  expect shoot.cameraman.subject == :glacier or shoot.is_over()

  for tower in Tower.all {
    if not shoot.afternoon.is_standing(tower) { continue }
    shoot.tip(tower)
    expect read_next_card(edit shoot) is :caught(_, _)
  }

  expect shoot.is_over()
}

test "no move changes the film once it's over" (moves: [Move; 8]) {
  var shoot = play([:olaf]).0
  film = copy shoot.afternoon
  for move in moves { make(edit shoot, move) }
  expect shoot.is_over() and shoot.afternoon == film
}

// Plays at random, and boils every turn and catch down to a number.
fn fingerprint_of_play(seed: u64) -> Int {
  var shoot = begun(), dice = random.new(seed)
  for _ in 0..40 {
    match dice.below(5) {
      0 => shoot.tip(Tower.all[dice.below(7)])
      1 => shoot.flick(Spot { east: dice.below(161) - 80, north: dice.below(161) - 80 })
      2 => shoot.dismiss_card()
      else => shoot.flick(Lure.all[dice.below(3)].spot)
    }

    shoot.advance(dice.below(5000))
  }

  numbers = shoot.afternoon.turns.flat_map(turn => [Int(turn.start), turn.duration, turn.sweep])
    + shoot.afternoon.sightings.flat_map(it => [Int(it.fall.tower), it.time])
  var fingerprint = 0
  for number in numbers { fingerprint = (fingerprint * 31 + number).floor_mod(999_983) }
  fingerprint
}

// These numbers were taken before there was a second summer.
test "in the first summer, the same moves bring the same turns and catches as they always did" {
  set_time_limit(120s)
  expect List.filled_by(20, seed => fingerprint_of_play(u64(seed))) == [
    639418, 19609, 244750, 820294, 758826, 238836, 79050, 642432, 405925, 812539, 437397, 403688,
    717750, 63082, 572149, 428083, 845671, 291813, 238485, 278375,
  ]
}

test "the second summer opens on a card of its own" {
  expect Shoot(summer: :second).card.map(card => card.lines())
    == ("Next summer.", "Mr. Pym has had an idea while shaving.")
}

test "the mirror has two towers from the seal, three from the bell, and all from due south" {
  (move, towers) = each(
    (Move.lure(:seal), [Tower.needle, :bishop][..]),
    (Move.lure(:bell), [Tower.dowager, :wardrobe, :olaf][..]),
    (Move.lure(:gull), List<Tower>()[..]),
    (Move.flick(0, -70), Tower.all[..]),
  )
  facing = scripted(:second, [(0, move)], 4000).afternoon.still(4000).heading
  expect Tower.all.filter(tower => tower.is_in_mirror(:second, facing)) == towers
  expect not Tower.all.any(tower => tower.framing(:first, facing, false).is_on_film)
}

test "a tower that falls in the mirror is caught like any other, and doesn't hold him" {
  (summer, caught_at, turns_back, words) = each(
    (Summer.second, [4000][..], 10025, "“The Needle! I got it! I GOT it!”"),
    (Summer.first, List<Int>()[..], 12740, "Odd."),
  )
  var shoot = scripted(summer, [(0, :lure(:seal)), (4000, :tip(:needle))], 4000)
  expect read_next_card(edit shoot).lines().0 == words
  expect shoot.afternoon.sightings.map(it => it.time) == caught_at
  expect shoot.afternoon.turns.last_where(it => it.cause == :pan(:glacier))?.start == turns_back
}

test "a fall is a close shave if he films its place as it goes under, or within a second" {
  (tipped, shaved_at, catches) =
    each((7562, List<Int>()[..], 0), (7563, [10562], 0), (8562, [10562], 0), (8563, [], 1))
  film = olaf_tipped_at(tipped)
  expect film.shaves.map(it => it.time) == shaved_at and film.sightings.size == catches
}

test "the mirror makes a close shave too" {
  moves = [(0, Move.lure(:gull)), (4000, :lure(:bell)), (4000, :tip(:olaf))]
  (first, second) = (scripted(:first, moves, 30000), scripted(:second, moves, 30000))
  expect second.afternoon.shaves.map(it => (it.fall.end(), it.time)) == [(6000, 6329)]
  expect first.afternoon.shaves == [] and first.afternoon.sightings == []
}

test "a daring glacier has seven close shaves, in either summer" {
  shoot = dare(each(Summer.all))
  expect shoot.is_over() and shoot.afternoon.sightings == [] and shoot.afternoon.shaves.size == 7
}
