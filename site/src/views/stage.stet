// The picture of the fjord.
import browser
import ../paint/picture { Pen }
import ../paint/screen
import ../paint/signs
import ../scene/orbit { Orbit }
import ../scene/world
import ../show
import ../solid/camera { Pixel }

pub view Stage() {
  <canvas
    class="stage"
    role="img"
    aria-label="The fjord"
    on.mount={await screen.animate(element, (pen, size, _) => paint(pen, size))}
  ></canvas>
}

fn paint(pen: Pen, size: Pixel) {
  camera = Orbit().camera(size)
  picture.paint(pen, world.from_outside(show.shoot, camera))
  if show.act == :afternoon {
    signs.paint_close_up(pen, show.shoot, size)
    signs.paint_alarm(pen, show.shoot.afternoon, camera)
  }
}
