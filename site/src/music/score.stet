// What the house pianist plays. Like any good accompanist, he follows the picture.
import ../rules/afternoon { Afternoon }
import ../rules/lookout { movement_at, subject_at }

pub type Passage = rag | tiptoe | alarm | rumble | crash | whirl | ovation

pub fn accompany(afternoon: Afternoon) -> Passage {
  now = afternoon.now
  if afternoon.falls.any(fall => fall.end() <= now < fall.end() + 350) { return :crash }
  if afternoon.signals().any(turn => turn.start > now) { return :alarm }
  if afternoon.is_ice_falling() { return :rumble }
  if movement_at(afternoon, now) is some(:spin) { return :whirl }
  if subject_at(afternoon, now) == :glacier { :rag } else { :tiptoe }
}

// Notes are MIDI numbers, in which middle C is 60. A bar has eight beats, and 0 is a rest.
data Bar { bass: Int, chord: [Int; 3], tune: [Int; 8] }

const rag = [
  Bar { bass: 48, chord: [55, 60, 64], tune: [75, 76, 79, 0, 76, 79, 0, 84] },
  Bar { bass: 52, chord: [56, 59, 62], tune: [0, 83, 80, 0, 76, 0, 74, 0] },
  Bar { bass: 45, chord: [55, 61, 64], tune: [72, 73, 76, 0, 73, 76, 0, 81] },
  Bar { bass: 45, chord: [55, 61, 64], tune: [0, 79, 76, 0, 73, 0, 0, 0] },
  Bar { bass: 50, chord: [54, 60, 62], tune: [73, 74, 78, 0, 74, 78, 0, 81] },
  Bar { bass: 43, chord: [53, 59, 62], tune: [0, 79, 77, 0, 74, 71, 0, 74] },
  Bar { bass: 48, chord: [55, 60, 64], tune: [72, 0, 76, 79, 0, 76, 72, 0] },
  Bar { bass: 43, chord: [53, 59, 62], tune: [0, 0, 67, 0, 69, 71, 0, 74] },
]

pub fn notes(passage: Passage, beat: Size) -> List<Int> {
  match passage {
    :rag => rag_notes(beat)
    :tiptoe => if beat % 2 == 0 { [[45, 57, 48, 60, 52, 64, 51, 63][beat / 2 % 8]] } else { [] }
    :alarm => [83 + beat % 2]
    :rumble => if beat % 2 == 0 { [38, 50] } else { [44, 53, 59] }
    :crash => [33, 45, 48, 51, 57]
    :whirl => [[60, 64, 68, 72, 76, 72, 68, 64][beat % 8]]
    :ovation => [[48, 55][beat % 2], [72, 76, 79, 84][beat % 4]]
  }
}

// The left hand strides between a bass note and a chord.
fn rag_notes(beat: Size) -> List<Int> {
  bar = rag[beat / 8 % rag.size]
  left_hand: List<Int> = match beat % 8 {
    0 => [bar.bass]
    4 => [bar.bass - 5]
    2 | 6 => bar.chord[..]
    else => []
  }

  left_hand + [bar.tune[beat % 8]].filter(note => note != 0)
}
