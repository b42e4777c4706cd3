// Keeps a canvas the size of its element, and paints it for every frame.
import browser
import ../solid/camera { Pixel, pixel }
import ./picture { Pen }

// An old film needn't be sharp, so a large screen gets no more than about this many pixels.
const most_pixels = 2_400_000.0

// `paint` is given the element's size, which is what the pen measures in, and the time in seconds.
pub fn animate(canvas: HTMLCanvasElement, paint: fn(Pen, Pixel, F64)) {
  pen = canvas.get_context("2d") else return
  var milliseconds = 0.0
  loop {
    size = pixel(F64(max(canvas.client_width, 1)), F64(max(canvas.client_height, 1)))
    fit(canvas, pen, size)
    paint(pen, size, milliseconds / 1000)
    milliseconds = await Window.next_frame()
  }
}

fn fit(canvas: HTMLCanvasElement, pen: Pen, size: Pixel) {
  wanted = size * min(window.device_pixel_ratio, (most_pixels / (size.x * size.y)).sqrt())
  (width, height) = (wanted.x.to_int_clamped(1), wanted.y.to_int_clamped(1))
  if canvas.width != width or canvas.height != height {
    canvas.width = width
    canvas.height = height
  }

  pen.set_transform(F64(width) / size.x, 0, 0, F64(height) / size.y, 0, 0)
}
