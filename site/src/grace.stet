// For half a second after a card or the help goes, a click may still be meant for that, so it makes
// no move.
import ./rules/afternoon { Afternoon }

const grace_time = 500

// The afternoon stands still while the picture is covered, so this is also when it comes back.
pub var covered_at = 0

pub fn note_covered(afternoon: Afternoon) { @covered_at = afternoon.now }

pub fn is_just_uncovered(afternoon: Afternoon) -> Bool { afternoon.now < @covered_at + grace_time }
