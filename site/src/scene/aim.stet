// Works out what the player is pointing at.
import ../rules/compass { Spot }
import ../rules/fjord { Lure, Tower, is_water, lure_of }
import ../solid/camera { Camera, Pixel }
import ../solid/sketch { Sketch }
import ./close_up { CloseUp }
import ./survey { place_of, spot_under }

pub type Target = tower(Tower) | water(Spot)

pub fn target_at(sketch: Sketch, pointer: Pixel) -> Target? {
  claim if CloseUp(sketch.camera).covers(pointer) { result is none }

  if CloseUp(sketch.camera).covers(pointer) { return none }
  match sketch.solid_at(pointer)?.owner {
    some(:tower(tower)) => Target.tower(tower)
    some(:lure(lure)) => Target.water(lure.spot)
    none => water_at(sketch.camera, pointer)
  }
}

fn water_at(camera: Camera, pointer: Pixel) -> Target? {
  if Lure.all.first_where(lure => is_near(lure, camera, pointer)) is some(lure) {
    return Target.water(lure.spot)
  }

  spot = spot_under(try camera.sea_at(pointer))
  if is_water(spot) { Target.water(spot) } else { none }
}

// A lure stands well out of the water, so a click that just misses it mustn't land far behind it.
fn is_near(lure: Lure, camera: Camera, pointer: Pixel) -> Bool {
  middle = place_of(lure.spot).moved(0, 7, 0).origin
  (camera.project(middle) - pointer).length() < 9 * camera.focal_length / camera.depth(middle)
}

// Says what a click would do.
pub fn Target.label(self) -> Text {
  match self {
    :tower(tower) => tower.full_title()
    :water(spot) => if lure_of(spot) is some(lure) {
      "Flick at the {lure.name}"
    } else {
      "Flick a pebble"
    }
  }
}
