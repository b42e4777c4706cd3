// The best result of each summer.
import json { Json }
import ./fjord { Summer }
import ./shoot { Shoot }

pub data Score { caught: Int, shaves: Int } where 0 <= caught <= 7 and 0 <= shaves <= 7 - caught
Score is Json

// What an afternoon came to, or none if it hasn't finished.
pub fn score_of(shoot: Shoot) -> Score? {
  claim (result is not none) == shoot.is_over()
  claim if result is some(score) {
    score.caught == shoot.afternoon.sightings.size and score.shaves == shoot.afternoon.shaves.size
  }

  if not shoot.is_over() { return none }
  Score { caught: shoot.afternoon.sightings.size, shaves: shoot.afternoon.shaves.size }
}

pub fn Score.in_words(self) -> Text {
  "{@caught} caught, {@shaves.with_noun("close shave", "close shaves")}"
}

pub type Bests { first: Score? = none, second: Score? = none }
  // A best is never lost, and never gets worse.
  claim every method {
    every summer: Summer { is_no_worse(@of(summer), (old self).of(summer)) }
  }

pub Bests is Json

// Fewest towers caught comes first, and then most close shaves. Any result is better than none.
// Only claims use this, so that they judge the code below by other words than its own.
pub fn is_no_worse(score: Score?, other: Score?) -> Bool {
  theirs = other else return true
  ours = score else return false
  ours.caught < theirs.caught or (ours.caught == theirs.caught and ours.shaves >= theirs.shaves)
}

pub fn Bests.new() -> Bests { Bests {} }

pub fn Bests.of(self, summer: Summer) -> Score? {
  match summer {
    :first => @first
    :second => @second
  }
}

pub fn Bests.is_empty(self) -> Bool { @first is none and @second is none }

// Returns whether the afternoon is a new best.
pub fn Bests.record(edit self, shoot: Shoot) -> Bool {
  spec played = shoot.afternoon.summer
  claim result == not is_no_worse((old self).of(played), score_of(shoot))

  // A new best is the result of a finished afternoon, and is only for its own summer.
  claim every summer: Summer {
    @of(summer) == if result and summer == played { score_of(shoot) } else { (old self).of(summer) }
  }

  @offer(shoot.afternoon.summer, score_of(shoot))
}

// Takes whatever is better from another tab's bests, or from those that were saved.
pub fn Bests.merge(edit self, other: Bests) {
  claim every summer: Summer {
    is_no_worse(@of(summer), other.of(summer))
      and (@of(summer) == other.of(summer) or @of(summer) == (old self).of(summer))
  }

  _ = @offer(:first, other.first)
  _ = @offer(:second, other.second)
}

fn Bests.offer(edit self, summer: Summer, offered: Score?) -> Bool {
  score = offered else return false
  if @of(summer) is some(best) and (best.caught, -best.shaves) <= (score.caught, -score.shaves) {
    return false
  }

  match summer {
    :first => @first = score
    :second => @second = score
  }

  true
}
