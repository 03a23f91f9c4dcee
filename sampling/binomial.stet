// Says how many units are kept, when each one is kept or dropped by its own chance.

import random { Rng }
import ./logarithms { factorial_bend, ln_ratio }
import ./rejection { Peak }

// Keeps each unit with this probability, and returns how many were kept.
pub fn draw(units: Int, probability: F64, edit rng: Rng) -> Int {
  proved require units >= 0, 0.0 <= probability <= 1.0
  claim 0 <= result <= units
  claim if probability == 0.0 { result == 0 }
  claim if probability == 1.0 { result == units }

  if probability == 0.0 { return 0 }
  if probability == 1.0 { return units }

  // The rarer fate is the one that's counted, since a float has more digits near 0 than near 1.
  if probability > 0.5 {
    return units - by_rejection(Trials { units, chance: 1.0 - probability }, edit rng)
  }

  by_rejection(Trials { units, chance: probability }, edit rng)
}

data Trials { units: Int, chance: F64 } where units >= 0, 0.0 < chance <= 0.5

fn by_rejection(trials: Trials, edit rng: Rng) -> Int {
  peak = trials.peak()
  peak.draw(edit rng, count => trials.ln_height(peak, count))
}

fn Trials.peak(self) -> Peak {
  (whole, fraction) = @mean()
  carry = Int(fraction + @chance >= 1.0)
  Peak {
    lowest: 0,
    mode: whole + carry,
    highest: @units,
    mean_past_mode: fraction - F64(carry),
    variance: F64(@units) * @chance * (1.0 - @chance),
  }
}

// Returns the whole part of the mean, and its fraction. A product of floats could be off by
// hundreds of units, so the chance is taken as what it exactly is, an integer over a power of two.
fn Trials.mean(self) -> (Int, F64) {
  // This leaves room for the mode, which may be one more.
  claim if @units == 0 { result.0 == 0 and result.1 == 0.0 } else { 0 <= result.0 < @units }

  rough = F64(@units) * @chance
  if rough < 0.5 { return (0, rough) }  // Here the power of two might not fit in an i128.

  (numerator, denominator) = as_fraction(@chance)
  product = i128(@units) * numerator
  (Int(product / denominator), F64(product % denominator) / F64(denominator))
}

// Returns a numerator and a denominator. A chance under 5e-20 gives any table a mean under 0.5.
fn as_fraction(chance: F64) -> (Int, i128) {
  proved require 5e-20 <= chance <= 0.5
  claim 0 <= result.0 < result.1

  (mantissa, exponent) = chance.frexp()
  prove 0.5 <= mantissa < 1.0
  prove -64 <= exponent <= 0
  (mantissa.ldexp(53).to_int() else never, i128(1) << (53 - exponent))
}

// Returns the logarithm of the chance of `count` divided by the mode's.
fn Trials.ln_height(self, peak: Peak, count: Int) -> F64 {
  if count < peak.lowest or count > peak.highest { return -F64.infinity() }  // It has no chance.

  F64(count - peak.mode) * @slope(peak)
    - factorial_bend(peak.mode, count)
    - factorial_bend(peak.highest - peak.mode, peak.highest - count)
}

// Returns the slope of the lines that `factorial_bend` leaves out of `ln_height`, together with
// that of the chance's powers.
fn Trials.slope(self, peak: Peak) -> F64 {
  falling = (F64(@units - peak.mode) + 1.0) * @chance
  rising = (F64(peak.mode) + 1.0) * (1.0 - @chance)
  ln_ratio(falling, rising, peak.mean_past_mode + 2.0 * @chance - 1.0)
}
