// Makes the same draw as hypergeometric.stet, from the same random numbers, in far less time.
//
// Each try is worked out roughly, in floats. If that leaves any doubt about which count it proposes
// or whether the count is kept, hypergeometric.stet settles it.

import hint
import random { Rng }
import ./hypergeometric { few_units }
import ./rejection
import ./squeeze { Shape }

// Up to this mean, rounding moves a proposal by far less than `doubt`.
const largest_mean = 1e10
const doubt = 1e-4

// Floats of this size have no fraction, so adding it rounds a number to a whole one.
const rounder = F64(3 << 51)

// Picks `size` of the `left + right` units, and returns how many of those were on the left.
pub inline fn draw(left: Int, right: Int, size: Int, edit rng: Rng) -> Int {
  total = left + right
  unpicked = total - size
  fewest = min(min(left, right), min(size, unpicked))
  if fewest > few_units { return by_rejection(left, right, size, edit rng) }

  // The smallest of the four groups is placed a unit at a time. Which one that is can't be
  // predicted, so it's chosen without a branch.
  is_sample = fewest == size
  is_side = (fewest == min(left, right)) & (not is_sample)
  marked = if is_side { size } else { left }
  var missed = marked
  for remaining in reverse total - fewest..total {
    missed -= Int(rng.below(remaining + 1) < missed)
  }

  if is_sample | (fewest == left) { marked - missed } else { missed }
}

// Whether a draw of one unit falls on the left.
pub inline fn is_left(left: Int, right: Int, edit rng: Rng) -> Bool {
  if min(left, right) == 0 { right == 0 } else { rng.below(left + right) < left }
}

inline fn by_rejection(left: Int, right: Int, size: Int, edit rng: Rng) -> Int {
  shape = Shape.of(F64(left), F64(right), F64(size), F64(left + right - size))
  if shape.mean > largest_mean {
    hint.cold_path()
    (count, after) = draw_plainly(left, right, size, rng)
    rng = after
    return count
  }

  width = rejection.hat_width(shape.variance)
  loop {
    (level_bits, across_bits) = (rng.next(), rng.next())
    if squeeze.is_hopeless(level_bits, across_bits) { continue }

    slope = F64(Int(across_bits >> 11) - (1 << 52)) / F64((1 << 53) - Int(level_bits >> 11))
    proposal = shape.mean + width * slope
    shifted = proposal + rounder
    nearest = shifted - rounder
    if (proposal - nearest).abs() < 0.5 - doubt {
      if shape.surely_keeps(nearest, level_bits) {
        count = Int.wrap(shifted.bits() -% rounder.bits())
        if 0 <= count <= left and 0 <= size - count <= right { return count }
      }

      if shape.surely_discards(nearest, level_bits) { continue }
    }

    hint.cold_path()
    if hypergeometric.try_once(left, right, size, level_bits, across_bits) is some(kept) {
      return kept
    }
  }
}

// This takes a copy of the generator, so that its callers can keep theirs in registers.
fn draw_plainly(left: Int, right: Int, size: Int, take rng: Rng) -> (Int, Rng) {
  hint.no_inline()
  count = hypergeometric.draw(left, right, size, edit rng)
  (count, rng)
}
