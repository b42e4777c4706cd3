import ../rules/afternoon { Afternoon }
import ../rules/compass { Spot, boat }
import ../rules/fjord { Lure }
import ./orbit { Orbit }

table Prop | spot: Spot {
  boat     | boat
  hat      | boat
  lunch    | boat
  seal     | Lure.seal.spot
  gull     | Lure.gull.spot
  bell     | Lure.bell.spot
}

fn sketch_of(prop: Prop, still: Still) -> Sketch {
  var sketch = Sketch(Orbit().camera(pixel(1280, 700)))
  match prop {
    :boat => boatman.draw(edit sketch, still, Mood {})
    :hat => gags.draw_hats(edit sketch, still)
    :lunch => gags.draw_lunch(edit sketch, still)
    :seal => lures.draw_seal(edit sketch, still)
    :gull => lures.draw_gull(edit sketch, still, gags.courses_eaten(still))
    :bell => lures.draw_bell(edit sketch, still)
  }

  sketch
}

test "each prop looks as if no tower had fallen until the wave reaches it, and then it moves" {
  for tower in Tower.all {
    var afternoon = Afternoon()
    expect afternoon.tip(tower)
    for prop in Prop.all {
      arrival = afternoon.falls[0].arrival(prop.spot)
      is_undisturbed = [arrival / 2, arrival - 1, arrival + 100].map(time => {
        sketch_of(prop, afternoon.still(time)) == sketch_of(prop, Afternoon().still(time))
      })

      expect is_undisturbed == [true, true, false]
    }
  }
}

test "the gull gets its first course 1.9 seconds after the wave reaches the boat" {
  var afternoon = Afternoon()
  expect afternoon.tip(:cathedral)
  expect [8147, 8148].map(time => gags.courses_eaten(afternoon.still(time))) == [0, 1]
}
