import ../rules/fjord { Lure }
import ../rules/players { begun }

test "the pianist follows a shot, and sounds an alarm before each of its three turns" {
  var shoot = begun(), heard = List<Passage>()
  shoot.flick(Lure.seal.spot)
  for tenth in 0..160 {
    if tenth == 32 { shoot.tip(:cathedral) }
    shoot.advance(100)
    passage = accompany(shoot.afternoon)
    if passage != :tiptoe and heard.last() != passage { heard.push(passage) }
  }

  expect heard == [:rag, :alarm, :rumble, :crash, :alarm, :whirl, :alarm, :rag]
}

test "every note is on the piano" (passage: Passage, beat: u16) {
  expect notes(passage, beat).all(note => 21 <= note <= 108)
}
