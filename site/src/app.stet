import browser
import ./paint/picture
import ./rules/shoot { Shoot }
import ./scene/orbit { Orbit }
import ./scene/world
import ./solid/camera { pixel }

fn draw(canvas: HTMLCanvasElement) {
  pen = canvas.get_context("2d") else return
  picture.paint(pen, world.from_outside(Shoot(), Orbit().camera(pixel(1280, 680))))
}

view Page() {
  <canvas
    width="1280"
    height="680"
    role="img"
    aria-label="The fjord"
    on.mount={draw(element)}
  ></canvas>
}
