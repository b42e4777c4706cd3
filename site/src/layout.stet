// Sizes that style.css sets, and that the pictures have to allow for.
import ./solid/camera { Pixel, pixel }

// The buttons in the top right corner reach this far down.
pub const buttons_height = 48.0

// The cinema's screen, in a hall of this size.
pub fn screen_size(hall: Pixel) -> Pixel { pixel(1, 0.75) * min(hall.x * 0.92, hall.y * 0.98) }
