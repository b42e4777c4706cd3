// Ways of playing a whole afternoon, for the tests to share.
import ./afternoon { Afternoon }
import ./compass { Spot }
import ./fjord { Lure, Summer, Tower }
import ./intertitle { Intertitle }
import ./shoot { Shoot }
import ./turn { Subject }

// Exposes film until this time. There's no cameraman, so the only pans are those that a test adds.
pub fn run_to(edit afternoon: Afternoon, time: Int) {
  while afternoon.now < time { afternoon.tick() }
}

pub fn begun(summer: Summer = :first) -> Shoot {
  var shoot = Shoot(summer: summer)
  shoot.dismiss_card()
  shoot
}

// Left alone, he gets to the seal at 3,025 ms, and turns back at 10,025.
pub fn after_flick_at_seal(milliseconds: Int) -> Shoot {
  var shoot = begun()
  shoot.flick(Lure.seal.spot)
  shoot.advance(milliseconds)
  shoot
}

// As he turns back from the seal, Little Olaf's place comes into the lens at 10,562 ms.
pub fn olaf_tipped_at(time: Int) -> Afternoon {
  var shoot = after_flick_at_seal(time)
  shoot.tip(:olaf)
  _ = read_next_card(edit shoot)
  shoot.afternoon
}

// What he has turned to, or is about to, in order.
pub fn pans_of(shoot: Shoot) -> List<Subject> {
  shoot.afternoon.turns.filter_map(turn => if turn.cause is :pan(to) { some(to) } else { none })
}

pub fn read_next_card(edit shoot: Shoot) -> Intertitle {
  for _ in 0..600 {
    shoot.advance(100)
    card = shoot.card else continue
    shoot.dismiss_card()
    return card
  }

  panic("no card came within a minute")
}

// Flicks a pebble, and waits until he has settled on it in earnest.
pub fn distract(edit shoot: Shoot, lure: Lure) {
  shoot.flick(lure.spot)
  shoot.advance(1000)
  while shoot.cameraman.is_feinting() or not shoot.afternoon.signals().is_empty() {
    shoot.advance(50)
  }
}

// Gets three towers past him, and reads "A cunning plan!".
pub fn about_to_feint() -> Shoot {
  var shoot = begun()
  for (lure, tower) in [(Lure.seal, Tower.cathedral), (:gull, :organ), (:bell, :dowager)] {
    distract(edit shoot, lure)
    shoot.tip(tower)
    _ = read_next_card(edit shoot)
  }

  shoot
}

// Tips these towers in front of him, and reads the card after each.
pub fn after_posing_with(towers: [Tower]) -> (Shoot, List<Intertitle>) {
  var shoot = begun(), cards = List<Intertitle>()
  for tower in towers {
    shoot.tip(tower)
    cards.push(read_next_card(edit shoot))
  }

  (shoot, cards)
}

// Drops every tower behind his back, largest first, except those that it poses with.
pub fn play(posed: [Tower]) -> (Shoot, List<Intertitle>) {
  var shoot = begun(), cards = List<Intertitle>()
  for tower in Tower.all.sorted_by(it => -it.fall_time) {
    freshest = Lure.all.max_by(lure => shoot.cameraman.patience(:lure(lure))) else panic("no lures")
    if not posed.has(tower) { distract(edit shoot, freshest) }
    shoot.tip(tower)
    cards.push(read_next_card(edit shoot))
  }

  (shoot, cards)
}

// A pebble here lands on the very bearing of the glacier, which a random one seldom does.
pub const dead_ahead = Spot { east: 0, north: 60 }

pub type Move = tip(Tower) | lure(Lure) | flick(east: i8, north: i8) | flick_ahead | wait(u8)

// Plays on until this time in the afternoon, past any card.
pub fn play_until(edit shoot: Shoot, time: Int) {
  shoot.dismiss_card()
  while shoot.afternoon.now < time and not shoot.is_over() {
    shoot.advance(1)
    shoot.dismiss_card()
  }
}

// Makes each move at its time in the afternoon, and plays on until `until`.
pub fn scripted(summer: Summer, moves: [(Int, Move)], until: Int) -> Shoot {
  var shoot = Shoot(summer: summer)
  for (time, move) in moves {
    play_until(edit shoot, time)
    make(edit shoot, move)
  }

  play_until(edit shoot, until)
  shoot
}

// Little Olaf's wave mists the mirror from 4,592 ms until 9,592. He turns to the seal meanwhile,
// which puts the Needle in the mirror from before 7,300 ms.
pub fn needle_tipped_in_mist(time: Int) -> Afternoon {
  scripted(
    :second,
    [(0, :tip(:olaf)), (4500, :lure(:seal)), (time, :tip(:needle))],
    13000,
  ).afternoon
}

pub fn make(edit shoot: Shoot, move: Move) {
  match move {
    :tip(tower) => shoot.tip(tower)
    :lure(lure) => shoot.flick(lure.spot)
    :flick(east, north) => shoot.flick(Spot { east, north })
    :flick_ahead => shoot.flick(dead_ahead)
    :wait(steps) => shoot.advance(15 * Int(steps))
  }
}

// A second, a lure to flick at, and then a millisecond at which to tip a tower.
pub const daring_plan: List<(Int, Lure, Int, Tower)> = [
  (0, :seal, 6000, :cathedral),
  (16, :gull, 21000, :organ),
  (31, :seal, 36200, :dowager),
  (46, :bell, 55900, :bishop),
  (65, :gull, 69000, :wardrobe),
  (78, :bell, 86800, :needle),
  (95, :seal, 99100, :olaf),
]

// A whole afternoon, in which every tower is a close shave.
pub fn dare(summer: Summer) -> Shoot {
  moves = daring_plan.flat_map(((second, lure, time, tower)) => {
    [(1000 * second, Move.lure(lure)), (time, Move.tip(tower))]
  })

  scripted(summer, moves, 200_000)
}
