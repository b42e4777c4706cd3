// What the audience makes of the film, as it runs and in the next day's paper.
import ../rules/afternoon { Afternoon, Shave, Sighting, Still }
import ../rules/fall { hits }
import ../rules/fjord { Lure, Tower }
import ../rules/intertitle { in_words }
import ../rules/lookout { movement_at, subject_at }
import ../scene/gags

pub const applause_after_fall = 3000
pub const groan_time = 2000

// The sighting that they're applauding at this point in the film.
pub fn applauded(film: Afternoon, time: Int) -> Sighting? {
  // While a tower that he caught is falling, the applause is for that tower.
  claim every it in film.sightings {
    if it.time <= time < it.fall.end() { result == it }
  }

  // It never comes before he has caught the tower, and ends three seconds after that's under.
  claim (result is not none) == any it in film.sightings { it.time <= time < it.fall.end() + 3000 }
  claim if result is some(it) {
    film.sightings.has(it) and it.time <= time < it.fall.end() + 3000
  }

  // Once he has caught a later tower, it never goes back to an earlier one.
  claim if result is some(it) {
    every other in film.sightings { not (it.time < other.time <= time) }
  }

  film.sightings.last_where(it => it.time <= time < it.fall.end() + applause_after_fall)
}

// The close shave that they're groaning at.
pub fn lamented(film: Afternoon, time: Int) -> Shave? {
  // They groan for two seconds from each, unless they're applauding, and always for the latest.
  claim (result is not none)
    == (applauded(film, time) is none
      and any it in film.shaves { it.time <= time < it.time + 2000 })
  claim if result is some(it) {
    film.shaves.has(it)
      and it.time <= time < it.time + 2000
      and every other in film.shaves { not (it.time < other.time <= time) }
  }

  if applauded(film, time) is not none { return none }
  film.shaves.last_where(it => it.time <= time < it.time + groan_time)
}

pub fn caption(film: Afternoon, time: Int) -> Text {
  // It names the tower that's falling on the screen.
  claim every it in film.sightings {
    if it.time <= time < it.fall.end() {
      result == "{it.fall.tower.full_title()} falls! Wild applause!"
    }
  }

  claim if lamented(film, time) is some(it) {
    result == "{it.fall.tower.full_title()}, missed by a whisker."
  }

  // Nobody who has watched a tower fall is asked why the glacier is smaller.
  claim if result == "The glacier again. Was it not larger?" {
    every it in film.sightings { time < it.time }
  }

  if applauded(film, time) is some(it) {
    return "{it.fall.tower.full_title()} falls! Wild applause!"
  }

  if lamented(film, time) is some(it) {
    return "{it.fall.tower.full_title()}, missed by a whisker."
  }

  match movement_at(film, time) {
    some(:spin) => "The horizon goes by. No reason is given."
    some(:pan(_)) => "…"
    none => match subject_at(film, time) {
      :glacier => glacier_caption(film, time)
      :lure(lure) => lure_caption(lure, film.still(time))
      :ripple if film.still(time).shows_a_tower() => "Some water, and the glacier beyond."
      :ripple => "Some water."
    }
  }
}

fn glacier_caption(film: Afternoon, time: Int) -> Text {
  still = film.still(time)
  if still.falls.any(fall => time < fall.end() + 1500) { return "A splash. Only the splash." }
  match Tower.all.size - still.falls.size {
    7 => "The glacier. Any moment now."
    6 if not film.was_caught(still.falls[0].tower) => "The glacier again. Was it not larger?"
    1 => "The glacier, in the singular."
    0 => "A fine view of where the glacier was."
    left => "The glacier, with its {in_words(left)} famous towers."
  }
}

fn lure_caption(lure: Lure, still: Still) -> Text {
  waves = hits(still.falls, lure.spot, still.time).size
  match lure {
    :seal if gags.has_seal_got_hat(still) => "The seal, in what appears to be Mr. Pym’s hat."
    :seal if waves > 0 => "The seal, inexplicably drenched."
    :seal => "A dry seal, on placid water."
    :gull if gags.courses_eaten(still) > 3 => "The gull. It is no longer thought to fly."
    :gull if gags.courses_eaten(still) > 0 => "The gull, unaccountably stouter."
    :gull => "A thin gull."
    :bell if waves > 0 => "The bell. It has seen things."
    :bell => "A bell. Somebody coughs."
  }
}

// The newspaper's headline, and its verdict.
pub table review(towers_filmed: Int) -> (Str, Str) {
  0     => ("Nothing Happens", "Mr. Pym’s glacier does not move, yet there is less of it in every shot. The seal is superb. The glacier, asked to comment, looked smug.")
  1     => ("One Glorious Moment", "An evening of damp wildlife, redeemed by a single falling tower. The glacier was seen to wince.")
  2..=3 => ("Ice Falls, at Intervals", "Mr. Pym is often facing the wrong way, but when he is not, hats are thrown. The glacier left early.")
  4..=6 => ("Pym Triumphant", "Tower upon tower! Two aldermen fainted. The glacier is said to be consulting its solicitors.")
  else  => ("A Star Is Calved", "All seven towers, straight into the lens. The glacier insists that it was not posing, and has signed for three more pictures.")
}
