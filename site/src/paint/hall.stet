// Paints the picture house, on a clear canvas that lies over the screen.
import browser
import ../layout { screen_size }
import ../pointing/patch { Patch }
import ../pointing/placard { Placard }
import ../premiere/audience { Reaction }
import ../premiere/house { sketch_house }
import ../solid/camera { Pixel, pixel }
import ../solid/curves { arch, noise }
import ./picture { Pen, fill_polygon }

const cheers: List<Text> = ["Bravo!", "Encore!", "Hurrah!", "Gosh!", "Bravo!", "Again!"]
const groans: List<Text> = ["Ohhh!", "Argh!", "Nooo!", "Drat!", "Ohhh!", "Alas!"]

pub fn paint(
  pen: Pen,
  size: Pixel,
  reaction: Reaction,
  seconds: F64,
  pointed: Patch?,
  has_mirror: Bool,
) {
  pen.clear_rect(0, 0, size.x, size.y)
  for side in [-1.0, 1.0] { paint_curtain(pen, size, side) }
  house = sketch_house(size, reaction, seconds, pointed: pointed, has_mirror: has_mirror)
  for shape in house.solids { picture.paint_solid(pen, shape) }

  for number, cheer in cheers {
    if reaction.applause > 0 {
      paint_remark(pen, size, cheer, F64(number), seconds * 0.8)
    } else if reaction.groan > 0 {
      paint_remark(pen, size, groans[number], F64(number), seconds * 0.5)
    } else if reaction.boredom > 0.3 + 0.6 * noise(F64(number)) {
      paint_remark(pen, size, "z z z", F64(number), seconds * 0.25)
    }
  }
}

pub fn paint_placard(pen: Pen, placard: Placard, lines: [Text]) {
  for number, line in lines {
    center = placard.center + pixel(0, (F64(number) - 0.5) * placard.half_size.y)
    picture.letter(pen, line, center, placard.letter_height)
  }
}

// The folds are darker the further they are from the screen.
fn paint_curtain(pen: Pen, size: Pixel, side: F64) {
  screen = screen_size(size)
  (edge, width) = (size.x / 2 + side * screen.x * 0.52, side * screen.x / 22)
  hem = size.y * 0.4 + screen.y * 0.6
  for fold in 0..16 {
    (near, far) = (edge + width * F64(fold), edge + width * F64(fold + 1))
    glow = 0.2 * (1 - F64(fold) / 16)
    fill_polygon(
      pen,
      [pixel(near, 0), pixel(far, 0), pixel(far, hem), pixel(near, hem)],
      0.04 + glow * 0.45,
    )
    fill_polygon(
      pen,
      [pixel(near, 0), pixel(near + width * 0.7, hem), pixel(near, hem)],
      0.04 + glow,
    )
  }
}

// Words drift up from the stalls, and fade.
fn paint_remark(pen: Pen, size: Pixel, words: Str, number: F64, clock: F64) {
  screen = screen_size(size)
  rise = (clock + number * 0.382).floor_mod(1)
  across = min(size.x * 0.16, screen.x * 0.22) * (number - 2.5)
  pen.global_alpha = min(2 * arch(rise), 1.0)
  center = pixel(size.x / 2 + across, size.y * 0.4 + screen.y * (0.7 - 0.16 * rise))
  picture.letter(pen, words, center, 8 + screen.x / 32)
  pen.global_alpha = 1
}
