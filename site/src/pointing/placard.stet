// The words that name a sliver, by the tip of Mr. Pym's stick.
import ../layout { buttons_height, screen_size }
import ../premiere/floor_plan { house_camera }
import ../solid/camera { Pixel, pixel }
import ./hold { Hold }
import ./patch { Patch }
import ./stick { Stance, stance_for }

// There are two, so that they fit beside the tower on a phone. Only a sliver has any.
pub fn placard_lines(hold: Hold) -> List<Text> {
  if hold.is_sliver { ["{hold.tower.full_title()},", "at the very edge"] } else { [] }
}

// A box in the hall, with room for two lines of sixteen letters.
pub data Placard { center: Pixel, half_size: Pixel, letter_height: F64 }

// All of it is on his side of the tower. It's just above the tip of his stick, unless that would be
// up among the buttons or out of the window.
pub fn placard_for(patch: Patch, size: Pixel) -> Placard {
  camera = house_camera(size)
  Stance { side, goal, .. } = stance_for(patch, camera)
  letter_height = max(screen_size(size).x / 30, 15.0)
  half_size = pixel(4.3, 1.2) * letter_height
  corner = pixel(camera.center.x + patch.edge(side), camera.project(goal).y)
  above = corner + pixel(side, -1) * (half_size + 0.3 * letter_height)
  center = pixel(above.x, max(above.y, buttons_height + half_size.y))
  Placard { center, half_size, letter_height }
}
