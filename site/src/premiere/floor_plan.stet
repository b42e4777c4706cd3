// Where things are in the picture house, in meters from where you look at it.
import ../layout { screen_size }
import ../solid/camera { Camera, Pixel, pixel }
import ../solid/place { at }

pub const eye_height = 60.0
pub const screen_distance = 70.0
const screen_width = 48.0

// Mr. Pym stands this far from you, and usually this far to the left.
pub const stage_distance = 66.0
pub const wings = 30.0

// It looks straight at the middle of the screen.
pub fn house_camera(size: Pixel) -> Camera {
  focal_length = screen_size(size).x * screen_distance / screen_width
  Camera { place: at(0, eye_height, 0), size, center: size * pixel(0.5, 0.4), focal_length }
}
