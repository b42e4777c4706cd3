// Says in words where he's looking, and what he'll do next.
import ./afternoon { Afternoon }
import ./countdown { is_staying_put, next_turn }
import ./fjord { Lure }
import ./shoot { Shoot }
import ./turn { Cause, Subject, faces_glacier, faces_lure, is_still, latest_subject }

fn in_words(subject: Subject) -> Text {
  match subject {
    :glacier => "you"
    :lure(lure) => "the {lure.name}"
    :ripple => "a ripple"
  }
}

// The subject of the latest pan that had begun by this time.
pub fn subject_at(afternoon: Afternoon, time: Int) -> Subject {
  claim result == latest_subject(afternoon.turns, time)

  for turn in reverse afternoon.turns {
    if turn.cause is :pan(subject) and turn.start <= time { return subject }
  }

  :glacier
}

// Why the camera is moving at this time, or none if it's still. A spin outweighs a pan.
pub fn movement_at(afternoon: Afternoon, time: Int) -> Cause? {
  claim (result is none) == is_still(afternoon.turns, time)
  claim if result is some(cause) {
    any turn in afternoon.turns { turn.cause == cause and turn.start <= time < turn.end() }
  }

  claim every turn in afternoon.turns {
    if turn.cause == :spin and turn.start <= time < turn.end() { result == Cause.spin }
  }

  under_way = afternoon.turns.filter(turn => turn.start <= time < turn.end())
  if under_way.any(turn => turn.cause == :spin) { Cause.spin } else { under_way.first()?.cause }
}

pub fn what_he_is_doing(afternoon: Afternoon) -> Text {
  // He's said to film you or a lure just when the camera has come to rest on that.
  spec is_at_rest = is_still(afternoon.turns, afternoon.now)
  spec latest = latest_subject(afternoon.turns, afternoon.now)
  claim (result == "He is filming you.") == (is_at_rest and latest == :glacier)
  claim every lure: Lure {
    (result == "He is filming the {lure.name}.") == (is_at_rest and latest == :lure(lure))
  }

  // However he came to rest square on to you or a lure, he's said to film nothing else.
  spec facing = afternoon.turns.sum(turn => turn.swept(afternoon.now))
  claim if is_at_rest and faces_glacier(facing) { result == "He is filming you." }
  claim every lure: Lure {
    if is_at_rest and faces_lure(facing, lure) { result == "He is filming the {lure.name}." }
  }

  subject = subject_at(afternoon, afternoon.now)
  match movement_at(afternoon, afternoon.now) {
    some(:spin) => "He is going round!"
    some(:pan(_)) => "He is turning to {in_words(subject)}."
    none if subject == :ripple and afternoon.still(afternoon.now).shows_a_tower() =>
      "He is filming a ripple, and you."
    none => "He is filming {in_words(subject)}."
  }
}

// Counts down to his next turn.
pub fn what_comes_next(shoot: Shoot) -> Text {
  claim (result == "Only a pebble will move him.") == is_staying_put(shoot)

  // It names the turn, and gives the time left, rounded up to a tenth of a second.
  claim if next_turn(shoot) is some(next) {
    shown = (next.start - shoot.afternoon.now + 99) / 100
    result
      == "{announcement(next.cause, shoot.cameraman.is_feinting())} in {shown / 10}.{shown % 10} s"
  }

  cue = next_turn(shoot) else return "Only a pebble will move him."
  tenths = (cue.start - shoot.afternoon.now).ceil_div(100)
  time_left = "{tenths / 10}.{tenths % 10} s"
  match cue.cause {
    :spin => "The wave spins him in {time_left}"
    :pan(:glacier) if shoot.cameraman.is_feinting() => "A feint! Back in {time_left}"
    :pan(subject) => "Turns to {in_words(subject)} in {time_left}"
  }
}

spec fn announcement(cause: Cause, is_feinting: Bool) -> Str {
  match cause {
    :spin => "The wave spins him"
    :pan(:glacier) => if is_feinting { "A feint! Back" } else { "Turns to you" }
    :pan(:lure(:gull)) => "Turns to the gull"
    :pan(:lure(:bell)) => "Turns to the bell"
    :pan(:lure(:seal)) => "Turns to the seal"
    :pan(:ripple) => "Turns to a ripple"
  }
}
