import ../rules/afternoon { Afternoon }
import ../rules/compass { Spot, boat }
import ../rules/fall { Fall }
import ../rules/players { play, run_to }
import ../rules/fjord { Lure }
import ../solid/sketch { Shape }
import ./orbit { Orbit }

table Prop | spot: Spot {
  boat     | boat
  hat      | boat
  lunch    | boat
  seal     | Lure.seal.spot
  gull     | Lure.gull.spot
  bell     | Lure.bell.spot
}

fn sketch_of(prop: Prop, still: Still) -> Sketch {
  var sketch = Sketch(Orbit().camera(pixel(1280, 700)))
  match prop {
    :boat => boatman.draw(edit sketch, still, Mood {})
    :hat => gags.draw_hats(edit sketch, still)
    :lunch => gags.draw_lunch(edit sketch, still)
    :seal => lures.draw_seal(edit sketch, still)
    :gull => lures.draw_gull(edit sketch, still, gags.courses_eaten(still))
    :bell => lures.draw_bell(edit sketch, still)
  }

  sketch
}

test "each prop looks as if no tower had fallen until the wave reaches it, and then it moves" {
  for tower in Tower.all {
    var afternoon = Afternoon()
    expect afternoon.tip(tower)
    for prop in Prop.all {
      arrival = afternoon.falls[0].arrival(prop.spot)
      is_undisturbed = [arrival / 2, arrival - 1, arrival + 100].map(time => {
        sketch_of(prop, afternoon.still(time)) == sketch_of(prop, Afternoon().still(time))
      })

      expect is_undisturbed == [true, true, false]
    }
  }
}

// The same afternoon with none of these towers tipped, then with the first, then the first two, and
// so on. Each goes `pause` milliseconds after the last is under.
fn tipped_in_turn(order: [Tower], pause: Int) -> List<Afternoon> {
  var afternoon = Afternoon(), stages: List<Afternoon> = [Afternoon()]
  for tower in order {
    expect afternoon.tip(tower)
    stages.push(afternoon)
    run_to(edit afternoon, afternoon.now + tower.fall_time + pause)
  }

  stages
}

// Seven is prime, so these orders put every tower after every other, as each of the waves.
fn order_from(first: Int, stride: Int) -> List<Tower> {
  List.filled_by(7, step => Tower.all[(first + step * stride) % 7])
}

// A hat or a course can leave the boat, so these strips of the picture tell them apart.
table Strip | left: F64 | right: F64 {
  by_gull   | 0         | 520
  by_boat   | 520       | 740
  by_seal   | 740       | 1280
}

fn shapes_in(strip: Strip, prop: Prop, still: Still) -> List<Shape> {
  sketch_of(prop, still).solids.filter(shape => strip.left <= shape.outline[0].x < strip.right)
}

test "each later wave leaves a prop as the earlier ones had it, until it gets there too" {
  set_time_limit(120s)
  stages = tipped_in_turn(order_from(each(0..7), each(1..7)), each(0, 5000))
  for index, fall in stages[7].falls {
    for prop in Prop.all {
      arrival = fall.arrival(prop.spot)
      is_undisturbed = [fall.end(), arrival - 1, arrival + 100].map(time => {
        (before, after) = (stages[index].still(time), stages[index + 1].still(time))

        // The Needle's wave can meet the last course beside the gull, on its way to the boat.
        if prop == :lunch and time >= fall.arrival(Lure.gull.spot) {
          return shapes_in(:by_boat, prop, before) == shapes_in(:by_boat, prop, after)
        }

        sketch_of(prop, before) == sketch_of(prop, after)
      })

      expect is_undisturbed == [true, true, false]
    }
  }
}

test "the fourth wave takes his hat to the seal, where it waits for each wave to reach the seal" {
  set_time_limit(120s)
  stages = tipped_in_turn(order_from(each(0..7), each(1..7)), each(0, 5000))
  film = stages[7]
  theft = film.falls[3].arrival(boat)
  for time in 0..theft by 400 { expect shapes_in(:by_seal, :hat, film.still(time)) == [] }
  expect shapes_in(:by_seal, :hat, film.still(theft)) == []
  expect [1699, 1700].map(age => gags.has_seal_got_hat(film.still(theft + age))) == [false, true]
  for strip in [Strip.by_boat, :by_seal] {
    expect shapes_in(strip, :hat, film.still(theft + 1700)) != []
  }

  for index in 4..7 {
    arrival = film.falls[index].arrival(Lure.seal.spot)
    is_undisturbed = [arrival - 1, arrival + 100].map(time => {
      shapes_in(:by_seal, :hat, stages[index].still(time))
        == shapes_in(:by_seal, :hat, stages[index + 1].still(time))
    })

    expect is_undisturbed == [true, false]
  }
}

fn is_between(sketch: Sketch, left: F64, right: F64) -> Bool {
  corners = sketch.solids.flat_map(shape => shape.outline)
  not corners.is_empty() and corners.all(corner => left < corner.x < right)
}

test "the gull gets its first course 1.9 seconds after the wave reaches the boat" {
  var afternoon = Afternoon()
  expect afternoon.tip(:cathedral)
  expect [8147, 8148].map(time => gags.courses_eaten(afternoon.still(time))) == [0, 1]

  // By then it has crossed the picture, from the boat's bow to the gull.
  expect is_between(sketch_of(:lunch, afternoon.still(6248)), 620, 690)
  expect is_between(sketch_of(:lunch, afternoon.still(8147)), 330, 420)
}

fn towers_on_screen(still: Still) -> List<Tower> {
  screen = through_lens(still, pixel(800, 600))
  Tower.all.filter(tower => screen.shapes_of(tower) != [])
}

test "a falling tower is on the screen when the rules say so, to a hundredth of a degree" {
  set_time_limit(120s)
  for tower in Tower.all {
    for side in [-1, 1] {
      edge = tower.bearing + side * (half_view + tower.half_width())
      expect tower.is_in_view(edge) and not tower.is_in_view(edge + side)
      for percent in [0, 10, 25, 50, 75, 90, 97, 100] {
        time = (tower.fall_time - 1) * percent / 100
        still = Still {
          ..Afternoon().still(time),
          heading: edge - side,
          falls: [Fall { tower, start: 0 }],
        }

        expect towers_on_screen(still).has(tower)
        expect not towers_on_screen(Still { ..still, heading: edge + side }).has(tower)
      }
    }
  }
}

test "in a careful glacier's film nothing falls, but it's smaller each time he turns round" {
  set_time_limit(120s)
  film = play([]).0.afternoon
  for fall in film.falls {
    for time in fall.start..fall.end() by 100 { expect towers_on_screen(film.still(time)) == [] }
  }

  returns = film.turns.filter(turn => turn.cause == :pan(:glacier))

  // He sees the same number twice when he feints.
  expect returns.map(turn => towers_on_screen(film.still(turn.end())).size)
    == [6, 5, 4, 4, 3, 2, 2, 1, 0]
}
