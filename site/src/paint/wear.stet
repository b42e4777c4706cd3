// Makes a picture look like a worn print: dark corners, flicker, dust and scratches.
import browser
import ../solid/camera { Pixel }
import ../solid/curves { jitter, noise }
import ./picture { Pen, gray }

const frames_a_second = 14.0

// The lamp never dims by more than this, which is well short of a flash.
const deepest_flicker = 0.06

pub fn age(pen: Pen, size: Pixel, seconds: F64) {
  if Window.matches_media("(prefers-reduced-motion: reduce)") {
    shade(pen, size, 0)
    return
  }

  frame = (seconds * frames_a_second).floor()
  shade(pen, size, deepest_flicker * noise(frame))
  scatter_dust(pen, size, frame)
  scratch(pen, size, frame)
  pen.global_alpha = 1
}

fn shade(pen: Pen, size: Pixel, dimming: F64) {
  (center, corner) = (size / 2, size.length() / 2)
  shadow = pen.create_radial_gradient(center.x, center.y, corner * 0.45, center.x, center.y, corner)
  for stop in [(0.0, 0.0), (0.55, 0.2), (1.0, 0.7)] {
    shadow.add_color_stop(stop.0, "rgb(0 0 0 / {(stop.1 + dimming).to_fixed(3)})")
  }

  pen.fill_style = shadow
  pen.fill_rect(0, 0, size.x, size.y)
}

fn scatter_dust(pen: Pen, size: Pixel, frame: F64) {
  for speck in 0..90 {
    seed = frame * 0.731 + F64(speck) * 17.3
    width = 1.2 + 3 * noise(seed + 2).powi(12)
    pen.global_alpha = 0.15 + 0.35 * noise(seed + 3)
    pen.fill_style = gray(F64(speck % 2))
    pen.fill_rect(
      noise(seed) * size.x,
      noise(seed + 1) * size.y,
      width,
      width * (0.6 + noise(seed + 4)),
    )
  }
}

// A scratch wanders about in one place for a few frames, and then goes.
fn scratch(pen: Pen, size: Pixel, frame: F64) {
  for lifetime in [5.0, 9.0, 13.0] {
    seed = (frame / lifetime).floor() + lifetime * 100
    if noise(seed) < 0.45 { continue }
    pen.global_alpha = 0.08 + 0.2 * noise(frame + lifetime)
    pen.fill_style = gray(noise(seed + 0.5).round())
    pen.fill_rect(noise(seed + 0.25) * size.x + 3 * jitter(frame), 0, 1.2, size.y)
  }
}
