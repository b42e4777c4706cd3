// Paints a sketch on a canvas.
import browser
import math { tau }
import ../solid/camera { Camera, Pixel }
import ../solid/curves { mix, progress }
import ../solid/sketch { Shape, Sketch }

pub type Pen = CanvasRenderingContext2D

const grays = List.filled_by(256, level => color(level, level, level))
const blues = List.filled_by(256, level => hand_tinted(F64(level) / 255))

// It's a little stronger than any of those, so that it shows over another tower too.
const thin_blue = "rgb(0 140 235 / 0.65)"

pub fn gray(tone: F64) -> Str { grays[level_of(tone)] }

fn level_of(tone: F64) -> Int { (tone * 255).to_int_clamped(0, 255) }

fn color(red: Int, green: Int, blue: Int) -> Text { "#{red.hex(2)}{green.hex(2)}{blue.hex(2)}" }

fn hand_tinted(tone: F64) -> Text {
  light = progress(tone, 0.25, 1)
  color(
    level_of(mix(0.07, 0.8, light * light)),
    level_of(mix(0.3, 0.95, light)),
    level_of(mix(0.6, 1.06, light)),
  )
}

pub fn paint(pen: Pen, sketch: Sketch) {
  paint_sky_and_sea(pen, sketch.camera)
  for shape in sketch.flats {
    pen.global_alpha = shape.opacity
    fill_polygon(pen, shape.outline, shape.tone)
  }

  pen.global_alpha = 1
  for shape in sketch.solids { paint_solid(pen, shape) }
}

pub fn paint_solid(pen: Pen, shape: Shape) {
  ink: Str = if shape.is_tinted() { blues[level_of(shape.tone)] } else { gray(shape.tone) }
  pen.fill_style = ink
  pen.begin_path()
  trace_solid(pen, shape)
  pen.fill()
}

// Brushes thin blue over the whole shape of one tower, and so over whatever hides it. Its facets
// make one path, so that none of it gets two coats.
pub fn tint_through(pen: Pen, facets: [Shape]) {
  pen.fill_style = thin_blue
  pen.begin_path()
  for shape in facets { trace_solid(pen, shape) }
  pen.fill()
}

fn trace_solid(pen: Pen, shape: Shape) {
  for index, corner in shape.inked().outline {
    if index == 0 { pen.move_to(corner.x, corner.y) } else { pen.line_to(corner.x, corner.y) }
  }
}

pub fn fill_polygon(pen: Pen, outline: [Pixel], tone: F64) {
  pen.fill_style = gray(tone)
  pen.begin_path()
  for corner in outline { pen.line_to(corner.x, corner.y) }
  pen.fill()
}

pub fn trace_circle(pen: Pen, center: Pixel, radius: F64) {
  pen.begin_path()
  pen.arc(center.x, center.y, radius, 0, tau)
}

// Writes in white with a dark edge, which can be read over anything.
pub fn letter(pen: Pen, words: Str, center: Pixel, height: F64) {
  pen.font = "italic bold {height.round()}px Palatino, Georgia, 'Liberation Serif', serif"
  pen.text_align = :center
  pen.text_baseline = :middle
  pen.line_join = :round
  pen.line_width = height / 5
  pen.stroke_style = gray(0.04)
  pen.stroke_text(words, center.x, center.y)
  pen.fill_style = gray(1)
  pen.fill_text(words, center.x, center.y)
}

fn paint_sky_and_sea(pen: Pen, camera: Camera) {
  (horizon, reach) = (camera.horizon(), camera.focal_length * 0.6)
  wash = pen.create_linear_gradient(0, horizon - reach, 0, horizon + reach)
  for stop in [(0.0, 0.35), (0.499, 0.86), (0.501, 0.7), (0.64, 0.44), (1.0, 0.27)] {
    wash.add_color_stop(stop.0, gray(stop.1))
  }

  pen.fill_style = wash
  pen.fill_rect(0, 0, camera.size.x, camera.size.y)
}
