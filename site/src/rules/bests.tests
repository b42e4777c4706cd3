import ./players { dare, play }

fn score(caught: Int, shaves: Int) -> Score? { Score { caught, shaves } }

test "fewer catches are better, then more close shaves, and a tie isn't" {
  var bests = Bests { first: score(1, 3), second: score(4, 0) }
  expect [score(2, 5), score(1, 3)].all(it => not bests.offer(:first, it))
  expect bests.of(:first) == score(1, 3)
  for better in [score(1, 4), score(0, 0)] {
    expect bests.offer(:first, better) and bests.of(:first) == better
  }

  expect bests.of(:second) == score(4, 0)
}

test "a finished afternoon is recorded for its own summer, and an unfinished one isn't" {
  var bests = Bests()
  expect not bests.record(Shoot()) and bests.is_empty()
  expect bests.record(play([:cathedral, :olaf]).0) and bests == Bests { first: score(2, 0) }
  expect bests.record(dare(:second)) and not bests.record(dare(:second))
  expect bests == Bests { first: score(2, 0), second: score(0, 7) }
}

test "a merge keeps the better of each summer" {
  var bests = Bests { first: score(0, 0), second: score(3, 1) }
  bests.merge(Bests { first: score(1, 4), second: score(3, 2) })
  bests.merge(Bests())
  expect bests == Bests { first: score(0, 0), second: score(3, 2) }
}

test "a result that seven towers can't give can't be read" {
  expect json.try_decode<Score>(`{"caught":2,"shaves":5}`) == score(2, 5)
  for (caught, shaves) in [(2, 6), (-1, 0), (0, -1), (8, 0), (0, Int.max_value())] {
    expect json.try_decode<Score>("\{\"caught\":{caught},\"shaves\":{shaves}}") is none
  }
}

expect Score { caught: 1, shaves: 3 }.in_words() == "1 caught, 3 close shaves"
expect Score { caught: 0, shaves: 1 }.in_words() == "0 caught, 1 close shave"
