import ./compass { degree }
import ./players { run_to }

// He has his back to the glacier from 2,000 ms.
fn looking_away() -> Afternoon {
  var afternoon = Afternoon()
  _ = afternoon.pan(:ripple, 180 * degree, 1000, 0)
  run_to(edit afternoon, 2000)
  afternoon
}

test "a tower that falls in front of him is caught at once, and only once" {
  var afternoon = Afternoon()
  expect afternoon.tip(:bishop)
  run_to(edit afternoon, 9000)
  expect afternoon.sightings == [Sighting { fall: Fall { tower: :bishop, start: 0 }, time: 0 }]
}

test "one that falls behind his back isn't" {
  var afternoon = looking_away()
  expect afternoon.tip(:cathedral)
  run_to(edit afternoon, 15000)
  expect not afternoon.was_caught(:cathedral) and not afternoon.is_standing(:cathedral)
}

test "he catches it if he turns back before it's under" {
  var afternoon = looking_away()
  expect afternoon.tip(:cathedral)
  _ = afternoon.pan(:glacier, -180 * degree, 1000, 5000)
  run_to(edit afternoon, 5600)
  expect not afternoon.was_caught(:cathedral)
  run_to(edit afternoon, 5800)
  expect afternoon.was_caught(:cathedral)
}

test "one tower's wave can spin him round to catch the next" {
  var afternoon = looking_away()
  expect afternoon.tip(:olaf)
  run_to(edit afternoon, 4000)
  expect afternoon.tip(:cathedral)
  run_to(edit afternoon, 15000)
  expect afternoon.was_caught(:cathedral) and not afternoon.was_caught(:olaf)
}

test "a tower can't be tipped twice, or while another falls" {
  var afternoon = Afternoon()
  expect afternoon.tip(:olaf)
  run_to(edit afternoon, 1999)
  expect not afternoon.tip(:needle)
  run_to(edit afternoon, 2000)
  expect not afternoon.tip(:olaf)
  expect afternoon.tip(:needle)
}

test "a pan that he wants at once still waits for its warning" {
  var afternoon = looking_away()
  expect afternoon.signals() == []
  turn = afternoon.pan(:glacier, -180 * degree, 1000, 0)
  expect turn.start == 3000 and afternoon.signals() == [turn]
}

test "turns that overlap are each signaled, and each signal goes when its turn is over" {
  var afternoon = Afternoon()
  expect afternoon.tip(:olaf)  // His wave spins the boat from 4,592 to 7,192 ms.
  _ = afternoon.pan(:ripple, 90 * degree, 1000, 5000)
  signaled = [3591, 3592, 3999, 4000, 5999, 6000, 7191, 7192].map(time => {
    run_to(edit afternoon, time)
    afternoon.signals().map(turn => if turn.cause == :spin { "spin" } else { "pan" }).join(" ")
  })

  expect signaled == ["", "spin", "spin", "spin pan", "spin pan", "spin", "spin", ""]
}

test "a wave turns the boat away from its own side, and a pan doesn't turn the boat" {
  (tower, halfway) = each((Tower.needle, 180 * degree), (Tower.olaf, -180 * degree))
  var afternoon = looking_away()
  expect afternoon.tip(tower)
  arrival = afternoon.falls[0].arrival(boat)
  expect [0, 1300, 2600].map(age => afternoon.still(arrival + age).boat_heading)
    == [0, halfway, 2 * halfway]
}
