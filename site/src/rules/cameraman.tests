import ./fjord { Lure }

type Trial { afternoon: Afternoon = Afternoon(), man: Cameraman = Cameraman() }

fn Trial.think_until(edit self, time: Int) {
  while @afternoon.now < time {
    @man.think(edit @afternoon)
    @afternoon.tick()
  }
}

fn Trial.plop(edit self, lure: Lure) { @man.hear_pebble(edit @afternoon, lure.spot) }

fn Trial.pan_starts(self) -> List<Int> { @afternoon.turns.map(turn => Int(turn.start)) }

// A pan between the glacier and the seal is 125 degrees, and takes 1,125 ms.
test "he turns to the seal, gives it seven seconds, and turns back" {
  var trial = Trial {}
  trial.plop(:seal)
  trial.think_until(20000)
  expect trial.pan_starts() == [1000, 9125]
  expect trial.afternoon.still(5000).heading == Lure.seal.spot.bearing()
  expect trial.afternoon.still(10250).heading == glacier_bearing
}

test "left alone, he never takes his lens off the glacier" {
  var trial = Trial {}
  trial.think_until(30000)
  expect trial.pan_starts() == []
}

test "another pebble at what he's filming holds him there, without a turn" {
  var trial = Trial {}
  trial.plop(:seal)
  trial.think_until(6000)
  trial.plop(:seal)
  trial.think_until(20000)
  expect trial.pan_starts() == [1000, 12000]
}

test "once he has signaled a turn, a pebble doesn't cancel it" {
  var trial = Trial {}
  trial.plop(:seal)
  trial.think_until(8500)
  trial.plop(:gull)
  expect trial.pan_starts() == [1000, 9125, 10950]
  expect trial.afternoon.still(10900).heading == glacier_bearing
}

test "his patience wears with repetition and suspicion, but never runs out" {
  var trial = Trial {}
  trial.plop(:seal)
  trial.man.grow_suspicious()
  expect trial.man.patience(:lure(:seal)) == 5650
  expect trial.man.patience(:ripple) == 2250
  for _ in 0..9 { trial.plop(:seal) }
  expect trial.man.patience(:lure(:seal)) == 1600
}

test "at his third suspicion he feints, and then takes a proper look" {
  var trial = Trial {}
  for _ in 0..3 { trial.man.grow_suspicious() }
  trial.plop(:seal)
  expect trial.man.is_feinting()
  trial.think_until(20000)
  expect trial.pan_starts() == [1000, 3225, 5350, 12425]
}

test "he lingers for the first fall that he misses in a shot, but not the second" {
  var trial = Trial {}
  trial.plop(:seal)
  trial.man.miss_fall(Fall { tower: :cathedral, start: 2000 })
  expect trial.man.bored_at == 2000 + 4200 + 2048 + 2600 + 1700
  trial.man.miss_fall(Fall { tower: :organ, start: 9000 })
  expect trial.man.bored_at == 12548
}
