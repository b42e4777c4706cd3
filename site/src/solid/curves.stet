// Small functions that shapes and movements are made from.

// A number from 0 to 1 that looks random, but is always the same for the same seed.
pub fn noise(seed: F64) -> F64 { ((seed * 12.9898 + 4.1414).sin() * 43758.5453).floor_mod(1) }

// The same, from -1 to 1.
pub fn jitter(seed: F64) -> F64 { 2 * noise(seed) - 1 }

// How far a value has got from `from` to `to`, as a number from 0 to 1.
pub fn progress(value: F64, from: F64, to: F64) -> F64 {
  ((value - from) / (to - from)).clamp(0, 1)
}

pub fn mix(from: F64, to: F64, part: F64) -> F64 { from + (to - from) * part }

// Rises from 0 to 1 and falls back, like something thrown, as `part` goes from 0 to 1.
pub fn arch(part: F64) -> F64 { 4 * part * (1 - part) }

pub fn in_seconds(milliseconds: Int) -> F64 { F64(milliseconds) / 1000 }
