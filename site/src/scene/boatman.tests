import ../rules/afternoon { Afternoon }
import ../rules/compass { degree }
import ../rules/fjord { Summer }
import ../rules/players { begun, play_until, scripted }
import ../solid/camera { pixel }
import ./gags
import ./orbit { Orbit }
import ./world

// Whether the picture has all that `paint` would add to an empty one.
fn is_in(picture: Sketch, paint: fn(edit Sketch)) -> Bool {
  var part = Sketch(picture.camera)
  paint(edit part)
  not part.solids.is_empty() and part.solids.all(shape => picture.solids.has(shape))
}

fn props_in(picture: Sketch, still: Still) -> List<Str> {
  (place, seconds) = (tripod(still), in_seconds(still.time))
  rubbing = in_seconds(still.mist_left) * rubbing_speed
  is_misted = is_in(picture, (edit it) => it.add(pym.misted_mirror, place))
  [
    // From behind, the shining mirror is just its frame, which the misted one has too.
    ("shine", is_in(picture, (edit it) => it.add(pym.shining_mirror, place)) and not is_misted),
    ("mist", is_misted),
    ("drips", is_in(picture, (edit it) => spray.draw_drips(edit it, place, seconds))),
    ("handkerchief", is_in(picture, (edit it) => draw_rubbing_arm(edit it, place, rubbing))),
  ]
    .filter(it => it.1)
    .map(it => it.0)
}

test "the fjord, the close-up and the film have the mist at the same instants, in the second summer" {
  set_time_limit(120s)
  summer = each(Summer.all)
  var shoot = scripted(summer, [(0, :lure(:gull)), (4000, :tip(:cathedral))], 4000)
  expected: List<(Int, Text)> = [
    (10247, "shine"),
    (10248, "mist drips"),
    (14747, "mist drips"),
    (14748, "mist drips handkerchief"),
    (15247, "mist drips handkerchief"),
    (15248, "shine"),
  ]

  for (time, props) in expected {
    play_until(edit shoot, time)
    still = shoot.afternoon.still(time)
    fjord = world.from_outside(shoot, Orbit().camera(pixel(320, 360)))
    for picture in [fjord, world.close_up(shoot, 108)] {
      expect props_in(picture, still).join(" ") == if summer == :second { props } else { "" }
    }

    is_film_blank = world.in_mirror(still, pixel(120, 90)).solids.is_empty()
    expect is_film_blank == (summer == :second and props != "shine")
  }
}

// Which of the pixels are nearly white, in every other row and column of a phone's close-up.
fn whites_in_close_up(still: Still) -> List<Bool> {
  var sketch = Sketch(world.close_up(begun(), 108).camera)
  draw(edit sketch, still, Mood {})
  gags.draw_hats(edit sketch, still)
  sketch.finish()
  List.filled_by(54 * 54, index => {
    spot = pixel(F64(index % 54), F64(index / 54)) * 2
    (spot - sketch.camera.center).length() < 54
      and sketch.solids.last_where(shape => shape.covers(spot)) is some(shape)
      and shape.tone > 0.8
  })
}

fn pixels_whitened(before: Still, after: Still) -> Int {
  (was, now) = (whites_in_close_up(before), whites_in_close_up(after))
  4 * List.filled_by(now.size, index => now[index] and not was[index]).count(it => it)
}

test "whichever way he faces, a phone's close-up shows the drips and the handkerchief" {
  set_time_limit(120s)
  dry = Still { ..Afternoon(summer: :second).still(0), heading: 15 * degree * each(0..24) }
  misted = Still { ..dry, mist_left: 2000 }
  expect pixels_whitened(dry, misted) >= 20
  expect pixels_whitened(misted, Still { ..dry, mist_left: 250 }) >= 80
}
