// Says how many units of a sample fall on the left, when they're picked from two sides without
// being put back.
//
// This is the full draw, which finds the exact mode and takes logarithms. The package's draws start
// in quick.stet, and only come here in two cases: to `draw` for a huge mean, and to `try_once` for
// a try that's in doubt. So only tests reach the code for few units. It's kept because they check
// that this draw is fair at every size, and that the quick one agrees with it.

import random { Rng }
import ./logarithms { factorial_bend, ln_ratio }
import ./rejection { Peak }

// Up to this many units, picking each one is quicker than rejection.
pub const few_units = 24

// Picks `size` of the `left + right` units, and returns how many of those were on the left.
pub fn draw(left: Int, right: Int, size: Int, edit rng: Rng) -> Int {
  require left >= 0, right >= 0, 0 <= size <= left + right <= Int.max_value()
  claim 0 <= result <= left and 0 <= size - result <= right

  total = left + right
  unpicked = total - size
  fewest = min(min(left, right), min(size, unpicked))
  if fewest > few_units { return by_rejection(likeliest(left, right, size), edit rng) }

  // It makes no difference whether a sample is laid over the sides or a side over the sample, so
  // only the smallest of the four groups needs to be placed.
  if fewest == size {
    one_by_one(size, left, total, edit rng)
  } else if fewest == left {
    one_by_one(left, size, total, edit rng)
  } else if fewest == right {
    size - one_by_one(right, size, total, edit rng)
  } else {
    left - one_by_one(unpicked, left, total, edit rng)
  }
}

// Picks `picks` of `total` units, and returns how many of them were among the `marked` ones.
fn one_by_one(picks: Int, marked: Int, total: Int, edit rng: Rng) -> Int {
  require 0 <= picks <= total, 0 <= marked <= total
  claim 0 <= result <= marked and 0 <= picks - result <= total - marked

  var hits = 0
  for picked in 0..picks { hits += Int(rng.below(total - picked) < marked - hits) }

  hits
}

// One way for a sample to fall.
data Outcome { picked_left: Int, picked_right: Int, unpicked_left: Int, unpicked_right: Int }
  where picked_left >= 0 and picked_right >= 0 and unpicked_left >= 0 and unpicked_right >= 0,
    picked_left + picked_right + unpicked_left + unpicked_right <= Int.max_value()

fn likeliest(left: Int, right: Int, size: Int) -> Outcome {
  require left >= 0, right >= 0, 0 <= size <= left + right <= Int.max_value()

  picked_left = Int((i128(size) + 1) * (i128(left) + 1) / (i128(left) + right + 2))
  picked_right = size - picked_left
  Outcome {
    picked_left,
    picked_right,
    unpicked_left: left - picked_left,
    unpicked_right: right - picked_right,
  }
}

fn by_rejection(mode: Outcome, edit rng: Rng) -> Int {
  mode.peak().draw(edit rng, count => mode.ln_height(count))
}

// Makes one of the tries that `draw` does when no group has few units.
pub fn try_once(left: Int, right: Int, size: Int, level_bits: u64, across_bits: u64) -> Int? {
  require left >= 0, right >= 0, 0 <= size <= left + right <= Int.max_value()
  claim if result is some(count) { 0 <= count <= left and 0 <= size - count <= right }

  mode = likeliest(left, right, size)
  mode.peak().try_once(level_bits, across_bits, count => mode.ln_height(count))
}

// The fewest and the most units that any sample of this size can have on the left.
fn Outcome.lowest(self) -> Int { @picked_left - min(@picked_left, @unpicked_right) }
fn Outcome.highest(self) -> Int { @picked_left + min(@unpicked_left, @picked_right) }

// Returns the outline of the distribution in which this is the likeliest outcome.
fn Outcome.peak(self) -> Peak {
  left = F64(@picked_left + @unpicked_left)
  right = F64(@picked_right + @unpicked_right)
  picked = F64(@picked_left + @picked_right)
  unpicked = F64(@unpicked_left + @unpicked_right)
  total = left + right
  imbalance = i128(@unpicked_left) * @picked_right - i128(@picked_left) * @unpicked_right

  Peak {
    lowest: @lowest(),
    mode: @picked_left,
    highest: @highest(),
    mean_past_mode: F64(imbalance) / total,
    variance: left * right * picked * unpicked / (total * total * (total - 1.0)),
  }
}

// Returns the logarithm of how much likelier it is than this outcome that `count` units are picked
// on the left. An outcome's chance is inversely proportional to the factorials of its four numbers.
fn Outcome.ln_height(self, count: Int) -> F64 {
  if count < @lowest() or count > @highest() { return -F64.infinity() }  // It has no chance.

  moved = count - @picked_left
  F64(moved) * @slope()
    - factorial_bend(@picked_left, @picked_left + moved)
    - factorial_bend(@picked_right, @picked_right - moved)
    - factorial_bend(@unpicked_left, @unpicked_left - moved)
    - factorial_bend(@unpicked_right, @unpicked_right + moved)
}

// Returns the slope of the lines that `factorial_bend` leaves out of `ln_height`.
fn Outcome.slope(self) -> F64 {
  falling = (i128(@unpicked_left) + 1) * (i128(@picked_right) + 1)
  rising = (i128(@picked_left) + 1) * (i128(@unpicked_right) + 1)
  ln_ratio(F64(falling), F64(rising), F64(falling - rising))
}
