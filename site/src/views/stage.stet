// The picture of the fjord, which the player circles and clicks on.
import browser
import extra/gestures
import ../grace
import ../paint/canvas
import ../paint/picture { Pen }
import ../paint/signs
import ../paint/wear
import ../rules/shoot { Shoot }
import ../scene/aim { Target, target_at }
import ../scene/close_up { CloseUp }
import ../scene/orbit { Orbit }
import ../scene/world
import ../show
import ../solid/camera { Pixel, pixel }

pub var orbit = Orbit()

pub fn circle(across: F64, down: F64, scale: F64 = 1.0) { @orbit.follow(across, down, scale) }

pub view Stage() {
  // Only a click makes a move here. Pressing, dragging, pointing and scrolling don't.
  claim never uses Shoot.tip except [click]
  claim never uses Shoot.flick except [click]

  var pointers = gestures.Pointers()

  // A click may slip a few pixels, and so lift outside the close-up that it began on.
  var was_close_up_pressed = false

  // Where the mouse is resting, and what was there in the last frame.
  var mouse: Pixel? = none
  var hovered: Target? = none

  fn paint(pen: Pen, size: Pixel, seconds: F64) {
    camera = @orbit.camera(size)
    lit = if @hovered is some(:tower(tower)) { some(tower) } else { none }
    sketch = world.from_outside(show.shoot, camera, lit: lit)
    picture.paint(pen, sketch)
    wear.age(pen, size, seconds)
    if show.act != :afternoon { return }

    signs.paint_close_up(pen, show.shoot, camera)
    signs.paint_exclamations(pen, show.shoot, camera)
    signs.paint_alarm(pen, show.shoot.afternoon, camera)
    @hovered = if @mouse is some(mouse) { target_at(sketch, mouse) } else { none }
    if @mouse is some(mouse) and @hovered is some(target) {
      picture.letter(pen, target.label(), mouse + pixel(0, 36), 19)
    }
  }

  fn press(event: PointerEvent) {
    @pointers.press(event)
    camera = @orbit.camera(pixel(event.width, event.height))
    @was_close_up_pressed = CloseUp(camera).covers(pixel(event.x, event.y))
  }

  fn move(event: PointerEvent) {
    @mouse = if event.touch { none } else { pixel(event.x, event.y) }
    motion = @pointers.move(event) else return
    @mouse = none
    circle(motion.dx, motion.dy, scale: motion.scale)
  }

  fn click(event: PointerEvent) {
    // It only moves what was found under the pointer, and nothing if it began on the close-up.
    claim before show.tip(tower) {
      last target_at returned found and found == Target.tower(tower)
    }

    claim before show.flick(spot) {
      last target_at returned found and found == Target.water(spot)
    }

    claim if old @was_close_up_pressed { show.tip never called and show.flick never called }

    // A click that may have been meant for a card or the help makes no move either.
    claim before show.tip(_) { last grace.is_just_uncovered returned false }
    claim before show.flick(_) { last grace.is_just_uncovered returned false }

    if show.act != :afternoon or @was_close_up_pressed { return }
    if grace.is_just_uncovered(show.shoot.afternoon) { return }
    sketch = world.from_outside(show.shoot, @orbit.camera(pixel(event.width, event.height)))
    match target_at(sketch, pixel(event.x, event.y)) {
      some(:tower(tower)) => show.tip(tower)
      some(:water(spot)) => show.flick(spot)
      none => return
    }
  }

  <canvas
    class="stage"
    class.aimed={@hovered is not none}
    role="img"
    aria-label="The fjord"
    on.mount={await canvas.animate(element, (pen, size, seconds) => paint(pen, size, seconds))}
    on.pointerdown={if event.button == 0 { press(event) }}
    on.pointermove={move(event)}
    on.pointerup={if @pointers.lift(event) { click(event) }}
    on.pointercancel={@pointers.cancel(event)}
    on.pointerleave={@mouse = none}
    on.wheel.prevent={circle(0, 0, scale: gestures.wheel(event, always_zooms: true).scale)}
  ></canvas>
}
