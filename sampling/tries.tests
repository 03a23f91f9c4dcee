// Generators whose first try is chosen, to reach cases that are too rare for a seed to find.

import random { Rng }
import ./rejection { hat_width }

// Returns a generator whose first try is at this level, and this distance from the mean.
pub fn aimed(variance: F64, level: F64, distance: F64) -> Rng {
  rigged(bits_for(1.0 - level), bits_for(0.5 + distance * level / hat_width(variance)))
}

fn bits_for(fraction: F64) -> u64 {
  u64(fraction.ldexp(53).to_int_clamped(0, (1 << 53) - 1)) << 11
}

// Returns a generator that gives these two numbers first, by undoing xoshiro256**'s scrambling.
pub fn rigged(first: u64, second: u64) -> Rng {
  (b, next_b) = (unscrambled(first), unscrambled(second))
  Rng.from_stand_in((1, b, 1 ^ b ^ next_b, 1)) else panic("the state isn't all zeros")
}

// The factors are the inverses of 9 and 5.
fn unscrambled(bits: u64) -> u64 {
  (bits *% 0x8e38_e38e_38e3_8e39).rotate_right(7) *% 0xcccc_cccc_cccc_cccd
}

test "a rigged generator gives the numbers that were chosen" (first: u64, second: u64) {
  var rng = rigged(first, second)
  expect rng.next() == first and rng.next() == second
}
