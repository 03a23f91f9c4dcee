// Draws a count from a distribution with one peak, in a few tries however wide it is.
//
// This is the ratio of uniforms, from E. Stadlober, "The ratio of uniforms approach for generating
// discrete random variates" (1990). It proposes counts from under a hat, which is flat in the
// middle and falls as 1 / x^2, and keeps each one in proportion to its true chance.

import random { Rng }

// The paper's constants, which are 2 * sqrt(2 / e) and 3 - 2 * sqrt(3 / e).
const width_per_deviation = 1.7155277699214135
const extra_width = 0.8989161620588988

// The outline of a binomial or a hypergeometric distribution.
pub data Peak {
  lowest: Int,
  // The likeliest count. Floats are measured from here, since one can't hold every count past 2^53.
  mode: Int,
  highest: Int,
  mean_past_mode: F64,
  variance: F64,
} where 0 <= lowest <= mode <= highest

// Draws a count. `ln_height` gives the logarithm of a count's chance divided by the mode's.
pub fn Peak.draw(self, edit rng: Rng, ln_height: fn(Int) -> F64) -> Int {
  claim @lowest <= result <= @highest

  width = @hat_width()
  loop {
    level = 1.0 - rng.float()
    proposal = (@hat_center() + width * (rng.float() - 0.5) / level).floor()
    offset = proposal.to_int(@lowest - @mode, @highest - @mode) else continue
    if is_under(level, ln_height(@mode + offset)) { return @mode + offset }
  }
}

fn Peak.hat_center(self) -> F64 { @mean_past_mode + 0.5 }
fn Peak.hat_width(self) -> F64 { width_per_deviation * (@variance + 0.5).sqrt() + extra_width }

// Whether 2 * ln(level) <= ln_height. A bound on each side of the logarithm settles most cases.
fn is_under(level: F64, ln_height: F64) -> Bool {
  if level * (4.0 - level) - 3.0 <= ln_height { return true }
  if level * (level - ln_height) >= 1.0 { return false }
  2.0 * level.ln() <= ln_height
}
