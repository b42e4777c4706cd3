import test_tabs { BoundingBox, BrowserTab, css, wait }
import ../rules/lookout { what_he_is_doing }
import ../rules/players {
  Move, about_to_feint, after_flick_at_seal, begun, dead_ahead, distract, make, pans_of,
  read_next_card,
}
import ../visitor { make_moves, read_card, start_afternoon }

// Gets three towers past him, and reads "A cunning plan!".
fn reach_feint() -> BrowserTab {
  tab = start_afternoon()
  tab.resize(360, 700)
  for (lure, tower) in [(Lure.seal, Tower.cathedral), (:gull, :organ), (:bell, :dowager)] {
    make_moves(tab, [(0, :lure(lure)), (3500, :tip(tower))])
    read_card(tab)
  }

  tab
}

fn report_after(tab: BrowserTab, time: Duration) -> Text {
  wait(time)
  tab.texts(css(".lookout p")).join(" ")
}

test "the buttons warn of a feint, and the countdown follows him through it" with test_tabs {
  set_time_limit(300s)
  tab = reach_feint()
  expect tab.texts(css(".lures button"))
    == ["Gull feint, then 4.0 s", "Bell feint, then 4.0 s", "Seal feint, then 5.0 s"]

  for (width, height) in [(1280, 800), (800, 360), (360, 700)] {
    tab.resize(width, height)
    expect not tab.overflows_horizontally(css("html, footer button"))
    expect tab.bounding_box(css(".stage")).height > F64(height) / 2
    expect tab.bounding_box(css("#seal small")).width + 8 < tab.bounding_box(css("#seal")).width
  }

  tab.click(css("#seal"))
  expect report_after(tab, 3500ms) == "He is filming the seal. A feint! Back in 0.7 s"
  expect report_after(tab, 1s) == "He is turning to you. Turns to the seal in 1.8 s"
  expect report_after(tab, 500ms) == "He is turning to you. Turns to the seal in 1.3 s"
  expect report_after(tab, 500ms) == "He is filming you. Turns to the seal in 0.8 s"
  expect report_after(tab, 2s) == "He is filming the seal. Turns to you in 4.9 s"
  expect tab.texts(css(".lures small")) == ["buys 4.0 s", "buys 4.0 s", "buys 4.0 s"]
}

// Flicks a pebble, and measures on the film how long he holds each look that it brings.
fn looks_bought(lure: Lure, take shoot: Shoot) -> List<Int> {
  flicked_at = shoot.afternoon.now
  shoot.flick(lure.spot)
  shoot.advance(25000)
  pans = shoot.afternoon.turns.filter(turn => turn.start > flicked_at and turn.cause != :spin)
  var looks = List<Int>()
  for index, pan in pans {
    if pan.cause == :pan(:lure(lure)) { looks.push(pans[index + 1].start - pan.end()) }
  }

  looks
}

test "all afternoon, a button warns of a feint just when a flick would bring one" {
  set_time_limit(300s)
  var shoot = begun()
  for tower in Tower.all.sorted_by(it => -it.fall_time)[..6] {
    lures = Lure.all.sorted_by(it => -shoot.cameraman.patience(:lure(it)))
    distract(edit shoot, lures[0])
    shoot.tip(tower)
    while shoot.card is none {
      shoot.advance(400)
      words = what_it_buys(lures[1], shoot)
      match looks_bought(lures[1], shoot) {
        [_, second] => expect words == "feint, then {in_seconds(second).to_fixed(1)} s"
        looks => {
          expect looks.size == 1 and not words.starts_with("feint")
          expect_button_kept_its_word(lures[1], shoot)
        }
      }
    }
  }

  expect shoot.cameraman.suspicion == 6
}

test "the warning stays until the pebble that brings the feint has landed" {
  var shoot = about_to_feint()
  shoot.flick(Lure.seal.spot)
  shoot.advance(900)
  expect what_it_buys(:seal, shoot) == "feint, then 5.0 s"
  shoot.advance(1)
  expect what_it_buys(:seal, shoot) == "buys 5.0 s" and shoot.cameraman.is_feinting()
}

// A pebble flicked now lands just as he gets back to the glacier, 700 ms before he counts the
// towers.
fn just_ahead_of_cunning_plan() -> Shoot {
  var shoot = begun()
  for (lure, tower) in [(Lure.seal, Tower.cathedral), (:gull, :organ), (:bell, :dowager)] {
    distract(edit shoot, lure)
    shoot.tip(tower)
    if tower != :dowager { _ = read_next_card(edit shoot) }
  }

  while shoot.cameraman.subject != :glacier { shoot.advance(1) }
  shoot.advance(1300)
  shoot
}

test "if a pebble beats the card that announces his plan, the warning is for the pebble after" {
  var shoot = just_ahead_of_cunning_plan()
  shoot.flick(Lure.seal.spot)
  for since in 0..1700 by 50 {
    expect what_it_buys(:gull, shoot)
      == if since <= 900 { "buys 4.3 s" } else { "feint, then 4.0 s" }
    expect not shoot.cameraman.is_feinting()
    shoot.advance(50)
  }

  expect shoot.cameraman.is_planning_feint()
}

test "a look is 0.35 s shorter than the button said, if he finds a tower missing on the way to it" {
  var shoot = begun()
  distract(edit shoot, :seal)
  shoot.tip(:cathedral)
  while shoot.cameraman_at_next_pebble().suspicion == 0 { shoot.advance(50) }
  expect what_it_buys(:gull, shoot) == "buys 6.0 s"
  expect looks_bought(:gull, shoot) == [5650]
}

fn lure_notes(shoot: Shoot) -> List<Text> { Lure.all.map(lure => what_it_buys(lure, shoot)) }

// He signals his turn back at 9,025 ms, and starts it at 10,025.
test "the buttons say too late from when a pebble would miss his signal, until he turns" {
  (time, words) = each(
    (8125, "buys 6.0 s"),
    (8126, "too late, then 6.0 s"),
    (10024, "too late, then 6.0 s"),
    (10025, "buys 6.0 s"),
  )
  expect lure_notes(after_flick_at_seal(time)) == [words, words, words]
}

test "the last pebble that a button says will buy time gets the Organ past him" {
  var shoot = after_flick_at_seal(8125)
  shoot.flick(Lure.bell.spot)
  shoot.tip(:organ)
  for _ in 0..=900 {
    expect lure_notes(shoot).all(words => words.starts_with("buys "))
    shoot.advance(1)
  }

  expect read_next_card(edit shoot) == :missed(1, 7)
  expect pans_of(shoot) == [:lure(:seal), :lure(:bell), :glacier]
}

test "a pebble that's too late still works, but he films the Organ first" {
  var shoot = after_flick_at_seal(8126)
  shoot.flick(Lure.bell.spot)
  shoot.tip(:organ)
  for _ in 8126..10025 {
    expect lure_notes(shoot)[0] == "too late, then 6.0 s"
    shoot.advance(1)
  }

  expect read_next_card(edit shoot) == :caught(:organ, 1)
  expect pans_of(shoot) == [:lure(:seal), :glacier, :lure(:bell), :glacier]
}

// Flicks at a lure if the rules allow it, and holds its button's words against what he then does.
fn expect_button_kept_its_word(lure: Lure, take shoot: Shoot) {
  (words, now) = (what_it_buys(lure, shoot), Int(shoot.afternoon.now))
  is_invited = shoot.can_flick() and words.starts_with("buys ")
  is_on_lure =
    Lure.all.any(it => what_he_is_doing(shoot.afternoon).contains("filming the {it.name}"))
  shoot.flick(lure.spot)
  landing =
    shoot.afternoon.pebbles.map(it => it.landing()).first_where(it => it >= now) else now + 900
  while shoot.afternoon.now < landing + 1600 and not shoot.is_over() {
    shoot.dismiss_card()
    shoot.advance(100)
  }

  returns = shoot.afternoon.turns.filter(turn => turn.cause == :pan(:glacier) and turn.start > now)
  if not words.starts_with("feint, then ") {
    was_too_late = returns.any(turn => turn.start - 1000 < landing)
    expect words.starts_with(if was_too_late { "too late, then " } else { "buys " })
  }

  // He doesn't turn back before he has given the shortest look that a pebble can buy.
  if is_invited and is_on_lure { expect returns.all(turn => turn.start >= landing + 1600) }
}

test "in any play, a button says too late just when he'd signal a turn back before the pebble lands" (
  is_wary: Bool,
  moves: [(Move, Lure, u8); 6],
) {
  set_time_limit(120s)
  var shoot = if is_wary { about_to_feint() } else { begun() }
  for (move, lure, pause) in moves {
    make(edit shoot, move)
    for _ in 0..=pause % 16 {
      expect_button_kept_its_word(lure, shoot)
      shoot.advance(500 + Int(pause))
    }
  }
}

// Little Olaf takes 2,000 ms, so these go under just before his signal, on it, and just after.
test "the buttons allow for a falling tower that will hold him, and one that won't" {
  set_time_limit(120s)
  var shoot = after_flick_at_seal(each(6200, 7024, 7025, 7026, 8000))
  shoot.tip(:olaf)
  while shoot.afternoon.now < 10200 {
    expect_button_kept_its_word(:gull, shoot)
    shoot.advance(50)
  }
}

test "a feint takes precedence over being too late" {
  var shoot = just_ahead_of_cunning_plan()
  shoot.flick(Lure.seal.spot)
  _ = read_next_card(edit shoot)
  while shoot.cameraman.subject != :glacier { shoot.advance(1) }
  expect shoot.is_next_pebble_too_late() and what_it_buys(:gull, shoot) == "feint, then 4.0 s"
}

// Where the buttons are, in windows from the smallest phone up. A lure's words have to fit in each.
fn buttons_in_each_window(tab: BrowserTab) -> List<BoundingBox> {
  var boxes = List<BoundingBox>()
  for (width, height) in [(320, 568), (568, 320), (640, 360), (720, 700), (800, 360), (1280, 800)] {
    tab.resize(width, height)
    expect not tab.overflows_horizontally(css("html, footer button"))
    expect tab.bounding_box(css("#seal small")).width + 8 < tab.bounding_box(css("#seal")).width
    boxes += tab.bounding_boxes(css("footer button"))
  }

  boxes
}

test "too late fits the buttons in any window, moves none of them, and they work" with test_tabs {
  set_time_limit(300s)
  tab = start_afternoon()
  tab.press("s")
  wait(8s)
  expect tab.texts(css(".lures small")) == ["buys 6.0 s", "buys 6.0 s", "buys 6.0 s"]
  buttons = buttons_in_each_window(tab)
  wait(500ms)
  expect tab.texts(css(".lures small")) == List.filled(3, "too late, then 6.0 s")
  expect buttons_in_each_window(tab) == buttons
  tab.click(css("#bell"))
  expect report_after(tab, 2s) == "He is turning to you. Turns to the bell in 1.4 s"
  expect tab.texts(css(".lures small")) == ["buys 6.0 s", "buys 5.0 s", "buys 6.0 s"]
}

test "a pebble due north draws him from a lure, and leaves the feint for the next" {
  var shoot = just_ahead_of_cunning_plan()
  distract(edit shoot, :seal)
  shoot.flick(dead_ahead)
  shoot.advance(1900)
  expect what_he_is_doing(shoot.afternoon) == "He is turning to you."
  expect what_it_buys(:gull, shoot) == "feint, then 4.0 s"
}

test "a pebble due north doesn't use up the feint that he plans" {
  var shoot = about_to_feint()
  pans = pans_of(shoot)
  shoot.flick(dead_ahead)
  shoot.advance(10000)
  expect pans_of(shoot) == pans
  expect lure_notes(shoot) == ["feint, then 4.0 s", "feint, then 4.0 s", "feint, then 5.0 s"]
  shoot.flick(Lure.gull.spot)
  shoot.advance(15000)
  expect pans_of(shoot) == pans + [:lure(:gull), :glacier, :lure(:gull), :glacier]
}

test "a tower's button says close shave from the instant that he films its place" {
  (tipped, before, after) = each(
    (7562, Fate.unseen, Fate.unseen),
    (7563, :unseen, :close_shave),
    (8562, :falling, :close_shave),
  )
  var shoot = after_flick_at_seal(tipped)
  shoot.tip(:olaf)
  shoot.advance(10561 - tipped)
  expect fate_of(:olaf, shoot.afternoon) == before
  shoot.advance(1)
  expect fate_of(:olaf, shoot.afternoon) == after
}
