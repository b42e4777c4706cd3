// Says in words where he's looking, and what he'll do next.
import ./afternoon { Afternoon }
import ./shoot { Shoot }
import ./turn { Cause, Subject }

fn in_words(subject: Subject) -> Text {
  match subject {
    :glacier => "you"
    :lure(lure) => "the {lure.name}"
    :ripple => "a ripple"
  }
}

// The subject of the latest pan that had begun by this time.
pub fn subject_at(afternoon: Afternoon, time: Int) -> Subject {
  for turn in reverse afternoon.turns {
    if turn.cause is :pan(subject) and turn.start <= time { return subject }
  }

  :glacier
}

// Why the camera is moving at this time, or none if it's still. A spin outweighs a pan.
pub fn movement_at(afternoon: Afternoon, time: Int) -> Cause? {
  under_way = afternoon.turns.filter(turn => turn.start <= time < turn.end())
  if under_way.any(turn => turn.cause == :spin) { Cause.spin } else { under_way.first()?.cause }
}

pub fn what_he_is_doing(afternoon: Afternoon) -> Text {
  subject = subject_at(afternoon, afternoon.now)
  match movement_at(afternoon, afternoon.now) {
    some(:spin) => "He is going round!"
    some(:pan(_)) => "He is turning to {in_words(subject)}."
    none if subject == :ripple and afternoon.still(afternoon.now).shows_a_tower() =>
      "He is filming a ripple, and you."
    none => "He is filming {in_words(subject)}."
  }
}

// Counts down to his next turn, which may be well before it's signaled in the picture.
pub fn what_comes_next(shoot: Shoot) -> Text {
  (man, now) = (shoot.cameraman, shoot.afternoon.now)
  var coming = shoot.afternoon.turns
    .filter(turn => turn.start > now)
    .map(turn => (Int(turn.start), turn.cause))
  if man.intention(now) is some((time, subject)) { coming.push((time, :pan(subject))) }
  (start, cause) = coming.min_by(it => it.0) else return "Only a pebble will move him."

  tenths = (start - now).ceil_div(100)
  countdown = "{tenths / 10}.{tenths % 10} s"
  match cause {
    :spin => "The wave spins him in {countdown}"
    :pan(:glacier) if man.is_feinting() => "A feint! Back in {countdown}"
    :pan(subject) => "Turns to {in_words(subject)} in {countdown}"
  }
}
