import ../rules/afternoon { Afternoon }
import ../rules/compass { Spot, boat }
import ../rules/fall { Fall }
import ../rules/players { play }
import ../rules/fjord { Lure }
import ./orbit { Orbit }

table Prop | spot: Spot {
  boat     | boat
  hat      | boat
  lunch    | boat
  seal     | Lure.seal.spot
  gull     | Lure.gull.spot
  bell     | Lure.bell.spot
}

fn sketch_of(prop: Prop, still: Still) -> Sketch {
  var sketch = Sketch(Orbit().camera(pixel(1280, 700)))
  match prop {
    :boat => boatman.draw(edit sketch, still, Mood {})
    :hat => gags.draw_hats(edit sketch, still)
    :lunch => gags.draw_lunch(edit sketch, still)
    :seal => lures.draw_seal(edit sketch, still)
    :gull => lures.draw_gull(edit sketch, still, gags.courses_eaten(still))
    :bell => lures.draw_bell(edit sketch, still)
  }

  sketch
}

test "each prop looks as if no tower had fallen until the wave reaches it, and then it moves" {
  for tower in Tower.all {
    var afternoon = Afternoon()
    expect afternoon.tip(tower)
    for prop in Prop.all {
      arrival = afternoon.falls[0].arrival(prop.spot)
      is_undisturbed = [arrival / 2, arrival - 1, arrival + 100].map(time => {
        sketch_of(prop, afternoon.still(time)) == sketch_of(prop, Afternoon().still(time))
      })

      expect is_undisturbed == [true, true, false]
    }
  }
}

fn is_between(sketch: Sketch, left: F64, right: F64) -> Bool {
  corners = sketch.solids.flat_map(shape => shape.outline)
  not corners.is_empty() and corners.all(corner => left < corner.x < right)
}

test "the gull gets its first course 1.9 seconds after the wave reaches the boat" {
  var afternoon = Afternoon()
  expect afternoon.tip(:cathedral)
  expect [8147, 8148].map(time => gags.courses_eaten(afternoon.still(time))) == [0, 1]

  // By then it has crossed the picture, from the boat's bow to the gull.
  expect is_between(sketch_of(:lunch, afternoon.still(6248)), 620, 690)
  expect is_between(sketch_of(:lunch, afternoon.still(8147)), 330, 420)
}

fn towers_on_screen(still: Still) -> List<Tower> {
  shapes = through_lens(still, pixel(800, 600)).solids
  Tower.all.filter(tower => shapes.any(shape => shape.tint == Int(tower)))
}

test "a falling tower is on the screen when the rules say so, to a hundredth of a degree" {
  set_time_limit(120s)
  for tower in Tower.all {
    for side in [-1, 1] {
      edge = tower.bearing + side * (half_view + tower.half_width())
      expect tower.is_in_view(edge) and not tower.is_in_view(edge + side)
      for percent in [0, 10, 25, 50, 75, 90, 97, 100] {
        time = (tower.fall_time - 1) * percent / 100
        still = Still {
          ..Afternoon().still(time),
          heading: edge - side,
          falls: [Fall { tower, start: 0 }],
        }

        expect towers_on_screen(still).has(tower)
        expect not towers_on_screen(Still { ..still, heading: edge + side }).has(tower)
      }
    }
  }
}

test "in a careful glacier's film nothing falls, but it's smaller each time he turns round" {
  set_time_limit(120s)
  film = play([]).0.afternoon
  for fall in film.falls {
    for time in fall.start..fall.end() by 100 { expect towers_on_screen(film.still(time)) == [] }
  }

  returns = film.turns.filter(turn => turn.cause == :pan(:glacier))

  // He sees the same number twice when he feints.
  expect returns.map(turn => towers_on_screen(film.still(turn.end())).size)
    == [6, 5, 4, 4, 3, 2, 2, 1, 0]
}
