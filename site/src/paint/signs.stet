// What's painted over the player's view: a close-up of Mr. Pym, his alarm, and a few words.
import browser
import math { tau }
import ../rules/afternoon { Afternoon }
import ../rules/shoot { Shoot }
import ../scene/close_up { CloseUp, rim_width }
import ../scene/exclamations
import ../scene/gaze
import ../scene/world
import ../solid/camera { Camera, pixel }
import ../solid/place { point }
import ./picture { Pen, gray, trace_circle }

// A close-up of him as the glacier sees him. If you can see his face, he can see you.
pub fn paint_close_up(pen: Pen, shoot: Shoot, camera: Camera) {
  CloseUp { center, radius } = CloseUp(camera)
  pen.save()
  pen.translate(center.x - radius, center.y - radius)
  trace_circle(pen, pixel(radius, radius), radius)
  for ring in [(2 * rim_width, 0.04), (4.0, 0.9)] {
    pen.line_width = ring.0
    pen.stroke_style = gray(ring.1)
    pen.stroke()
  }

  pen.clip()
  picture.paint(pen, world.close_up(shoot, 2 * radius))
  pen.restore()
}

// An exclamation mark, in a ring that closes as the turn comes.
pub fn paint_alarm(pen: Pen, afternoon: Afternoon, camera: Camera) {
  turn =
    afternoon.signals().filter(it => it.start > afternoon.now).min_by(it => it.start) else return
  center = camera.project(point(0, 16, 0)) - pixel(0, 26)
  trace_circle(pen, center, 24)
  pen.fill_style = gray(0.04)
  pen.fill()

  pen.begin_path()
  pen.arc(center.x, center.y, 19, -tau / 4, tau * (gaze.readiness(turn, afternoon.now) - 0.25))
  pen.line_width = 4
  pen.stroke_style = gray(1)
  pen.stroke()
  picture.letter(pen, "!", center, 28)
}

pub fn paint_exclamations(pen: Pen, shoot: Shoot, camera: Camera) {
  height = (camera.focal_length / 28).clamp(16, 28)
  for it in exclamations.all(shoot) {
    if camera.depth(it.above) > 1 {
      picture.letter(pen, it.words, it.center(camera, height), height)
    }
  }
}
