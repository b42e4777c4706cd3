// Each summer's best, which the browser keeps from one visit to the next.
import storage
import ./rules/bests { Bests }
import ./rules/shoot { Shoot }

live saved =
  storage.slot("bests", Bests(), shows_notice: false, on.outside_change: hear_other_tab())

// The page has its own copy, which lasts if nothing can be saved, or what's saved is spoiled.
pub var bests = @saved.value

pub live is_second_summer_offered = not @bests.is_empty()

// Two tabs that save at the same moment can lose one's change, so that one saves it again.
fn hear_other_tab() {
  found = @saved.found else return
  @bests.merge(found)
  if @bests != found { save() }
}

fn save() {
  known = copy @bests
  @saved.change(it => it.merge(known))
}

// Returns whether the afternoon is a new best.
pub fn record(shoot: Shoot) -> Bool {
  // A tab that was asleep hasn't heard what the others saved.
  @saved.read_again()
  @bests.merge(@saved.value)

  is_new_best = @bests.record(shoot)
  save()
  is_new_best
}
