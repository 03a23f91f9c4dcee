// Draws a count from a distribution with one peak, in a few tries however wide it is.
//
// This is the ratio of uniforms, from E. Stadlober, "The ratio of uniforms approach for generating
// discrete random variates" (1990). It proposes counts from under a hat, which is flat in the
// middle and falls as 1 / x^2, and keeps each one in proportion to its true chance.

import random { Rng }

// The paper's constants, which are 2 * sqrt(2 / e) and 3 - 2 * sqrt(3 / e).
pub const width_per_deviation = 1.7155277699214135
const extra_width = 0.8989161620588988

// The outline of a binomial or a hypergeometric distribution.
pub data Peak {
  lowest: Int,
  // The likeliest count. Floats are measured from here, since one can't hold every count past 2^53.
  mode: Int,
  highest: Int,
  mean_past_mode: F64,
  variance: F64,
} where 0 <= lowest <= mode <= highest

// Draws a count. `ln_height` gives the logarithm of a count's chance divided by the mode's.
pub fn Peak.draw(self, edit rng: Rng, ln_height: fn(Int) -> F64) -> Int {
  claim @lowest <= result <= @highest

  loop {
    (level_bits, across_bits) = (rng.next(), rng.next())
    if @try_once(level_bits, across_bits, ln_height) is some(count) { return count }
  }
}

// Proposes a count from two random numbers, and returns it if it's kept.
pub fn Peak.try_once(self, level_bits: u64, across_bits: u64, ln_height: fn(Int) -> F64) -> Int? {
  claim if result is some(count) { @lowest <= count <= @highest }

  level = 1.0 - fraction_from(level_bits)
  proposal = (@hat_center() + @hat_width() * (fraction_from(across_bits) - 0.5) / level).floor()
  offset = try proposal.to_int(@lowest - @mode, @highest - @mode)

  // The count is kept if its height is at least level^2. The bounds nearly always settle that in
  // a wide peak, and cost far less than the height does.
  needed = 2.0 * level.ln()
  (low, high) = @ln_height_bounds(offset)
  is_kept = needed <= low or (needed <= high and needed <= ln_height(@mode + offset))
  if is_kept { @mode + offset } else { none }
}

// Returns what `Rng.float` makes of a random number.
fn fraction_from(bits: u64) -> F64 { F64(Int(bits >> 11)) / F64(1 << 53) }

// At a distance x from its center, the hat's height is min(1, (width / 2x)^2).
pub fn Peak.hat_center(self) -> F64 { @mean_past_mode + 0.5 }
pub fn Peak.hat_width(self) -> F64 { hat_width(@variance) }

pub fn hat_width(variance: F64) -> F64 {
  width_per_deviation * (variance + 0.5).sqrt() + extra_width
}

// Returns a lower and an upper bound on the ln_height of the count that's `offset` from the mode.
//
// Each step from the mode multiplies the chance by factors of the form 1 + u, whose |u| add up to
// at most about `strain`. Taking u for ln(1 + u) gives a bell curve, and is off by less than u^2
// while |u| <= 1/2. The rest of the error is from centering that curve on the mode.
pub fn Peak.ln_height_bounds(self, offset: Int) -> (F64, F64) {
  steps = F64(offset).abs()
  curvature = 1.0 / @variance
  strain = (steps + 1.0) * curvature
  if strain > 0.5 { return (-F64.infinity(), F64.infinity()) }

  bell = -0.5 * steps * steps * curvature
  error = strain * (2.0 + steps * strain)
  (bell - error, bell + error)
}
