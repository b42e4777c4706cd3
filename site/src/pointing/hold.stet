// What Mr. Pym points out while the projector holds a frame.
import ../premiere/glimpse { glimpse_of }
import ../rules/afternoon { Afternoon }
import ../rules/fjord { Tower }

pub data Hold { tower: Tower, is_sliver: Bool }

// This is none unless the instant is one that the projector holds on.
pub fn hold_at(film: Afternoon, instant: Int) -> Hold? {
  // It's the glimpse that the projector stopped for.
  claim every sighting in film.sightings {
    if glimpse_of(film, sighting.fall) is some(glimpse) and glimpse.instant == instant {
      result == Hold { tower: sighting.fall.tower, is_sliver: glimpse.is_sliver }
    }
  }

  // He never points at a misted mirror, or at anything else that the film doesn't show.
  claim if result is some(hold) { film.still(instant).framing(hold.tower).is_on_film }

  // No two towers fall at once, so there's only one fall to ask about.
  fall = try film.falls.first_where(it => it.is_under_way(instant))
  glimpse = try glimpse_of(film, fall)
  if glimpse.instant != instant { return none }
  Hold { tower: fall.tower, is_sliver: glimpse.is_sliver }
}
