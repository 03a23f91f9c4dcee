// Makes the same draw as hypergeometric.stet, which is called the full draw, from the same random
// numbers and in far less time. Every hypergeometric draw of the package starts here.
//
// If few units are on one side, or few are picked or unpicked, `draw` places those one at a time.
// Otherwise `by_rejection` chooses among three ways to make tries until one is kept:
//
// - A huge mean is left to the full draw.
// - A narrow peak goes to `by_heights`, which judges a try by heights.stet.
// - Any other peak goes to `by_squeeze`, which judges a try by squeeze.stet.
//
// The last two work each try out roughly, in floats. If that leaves any doubt about which count it
// proposes or whether the count is kept, hypergeometric.stet settles that one try.

import random { Rng }
import ./heights { Heights }
import ./hypergeometric { few_units }
import ./rejection
import ./squeeze { Shape }

// Up to this mean, rounding moves a proposal by far less than `doubt`.
pub const largest_mean = 1e10
const doubt = 1e-4

// Below this variance, squeeze.stet is unsure so often that it's quicker to list the heights.
pub const narrow_variance = 2.0

// Floats of this size have no fraction, so adding it rounds a number, and leaves that in the sum's
// low bits. Past 2^51 it gives some other huge count, which is just as sure to be discarded.
const rounder = F64(3 << 51)

// Picks `size` of the `left + right` units, and returns how many of those were on the left.
pub inline fn draw(left: Int, right: Int, size: Int, edit rng: Rng) -> Int {
  proved require left >= 0, right >= 0, 0 <= size <= left + right <= Int.max_value()
  claim 0 <= result <= left and 0 <= size - result <= right

  // No more than this many units are ever placed one at a time.
  claim Rng.below.calls.size <= few_units

  total = left + right
  unpicked = total - size
  fewest = min(min(left, right), min(size, unpicked))
  if fewest > few_units { return by_rejection(left, right, size, edit rng) }

  // The smallest of the four groups is placed a unit at a time. Which one that is can't be
  // predicted, so for speed it's chosen without a branch.
  is_sample = fewest == size
  is_side = (fewest == min(left, right)) & (not is_sample)
  marked = if is_side { size } else { left }
  var missed = marked
  for remaining in reverse total - fewest..total {
    missed -= Int(rng.below(remaining + 1) < missed)
  }

  if is_sample | (fewest == left) { marked - missed } else { missed }
}

// Whether a draw of one unit falls on the left. It's a quicker `draw` for a size of 1.
pub inline fn is_left(left: Int, right: Int, edit rng: Rng) -> Bool {
  proved require left >= 0, right >= 0, 1 <= left + right <= Int.max_value()
  claim if result { left >= 1 } else { right >= 1 }

  if min(left, right) == 0 { right == 0 } else { rng.below(left + right) < left }
}

// How many hypergeometric draws a call has made, which is the measure of its work. A caller also
// has to claim that it takes no random numbers by another way, since those wouldn't be counted.
pub spec fn draws_made() -> Int { draw.calls.size + is_left.calls.size }

inline fn by_rejection(left: Int, right: Int, size: Int, edit rng: Rng) -> Int {
  proved require left >= 0, right >= 0, 0 <= size <= left + right <= Int.max_value()
  claim 0 <= result <= left and 0 <= size - result <= right

  shape = Shape.of(F64(left), F64(right), F64(size), F64(left + right - size))
  width = rejection.hat_width(shape.variance)
  is_huge = shape.mean > largest_mean
  if shape.variance < narrow_variance or is_huge {
    // This copy is for speed. Neither call is inlined, so passing the caller's own generator would
    // keep it out of registers in every draw.
    var lent = rng
    count = if is_huge {
      hypergeometric.draw(left, right, size, edit lent)
    } else {
      by_heights(left, right, size, shape.mean, width, edit lent)
    }

    rng = lent
    return count
  }

  by_squeeze(left, right, size, shape, width, edit rng)
}

// Draws from a wide peak.
inline fn by_squeeze(
  left: Int,
  right: Int,
  size: Int,
  shape: Shape,
  width: F64,
  edit rng: Rng,
) -> Int {
  proved require left >= 0, right >= 0, 0 <= size <= left + right <= Int.max_value()
  claim 0 <= result <= left and 0 <= size - result <= right

  loop {
    (level_bits, across_bits) = (rng.next(), rng.next())
    if squeeze.is_hopeless(level_bits, across_bits) { continue }

    proposal = Proposal.of(shape.mean, width, level_bits, across_bits)
    if proposal.is_clear {
      if shape.surely_keeps(proposal.rounded, level_bits)
          and proposal.is_possible(left, right, size) {
        return proposal.count
      }

      if shape.surely_discards(proposal.rounded, level_bits) { continue }
    }

    return hypergeometric.try_once(left, right, size, level_bits, across_bits) else continue
  }
}

// Draws from a narrow peak.
simd fn by_heights(left: Int, right: Int, size: Int, mean: F64, width: F64, edit rng: Rng) -> Int {
  proved require left >= 0, right >= 0, 0 <= size <= left + right <= Int.max_value()
  claim 0 <= result <= left and 0 <= size - result <= right

  heights = Heights.of(left, right, size)
  loop {
    (level_bits, across_bits) = (rng.next(), rng.next())
    proposal = Proposal.of(mean, width, level_bits, across_bits)
    if proposal.is_clear {
      if heights.surely_discards(proposal.count, proposal.level) { continue }
      if heights.surely_keeps(proposal.count, proposal.level)
          and proposal.is_possible(left, right, size) {
        return proposal.count
      }
    }

    // The heights settle most hopeless tries anyway, so here it's quicker to test for one last.
    if squeeze.is_hopeless(level_bits, across_bits) { continue }
    return hypergeometric.try_once(left, right, size, level_bits, across_bits) else continue
  }
}

// The count that a try proposes, also as a float. It's clear if rounding can't have changed it.
data Proposal { count: Int, rounded: F64, level: F64, is_clear: Bool }

inline fn Proposal.of(mean: F64, width: F64, level_bits: u64, across_bits: u64) -> Proposal {
  level = F64((1 << 53) - Int(level_bits >> 11))
  across = F64(Int(across_bits >> 11) - (1 << 52))
  point = mean + width * (across / level)
  shifted = point + rounder
  rounded = shifted - rounder
  Proposal {
    count: Int.wrap(shifted.bits() -% rounder.bits()),
    rounded,
    level: level / F64(1 << 53),
    is_clear: (point - rounded).abs() < 0.5 - doubt,
  }
}

inline fn Proposal.is_possible(self, left: Int, right: Int, size: Int) -> Bool {
  0 <= @count <= left and 0 <= size - @count <= right
}
