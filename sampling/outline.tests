// Rejection is only fair if its hat covers the distribution and its bounds hold. A small gap would
// be too faint for a test of random draws to see, so these are checked directly.

import ./rejection { Peak }

const rounding = 1e-11

// Returns the counts at which something is wrong, among those near the mode and those at each tenth
// of a standard deviation out to twelve.
pub fn flaws(peak: Peak, ln_height: fn(Int) -> F64) -> List<Int> {
  var flawed = List<Int>()
  for step in -120..=120 {
    for distance in [F64(step), F64(step) / 10.0 * peak.variance.sqrt()] {
      offset = distance.to_int(peak.lowest - peak.mode, peak.highest - peak.mode) else continue
      height = ln_height(peak.mode + offset)
      (low, high) = peak.ln_height_bounds(offset)
      if not (low - rounding <= height <= min(high, ln_hat(peak, offset)) + rounding) {
        flawed.push(peak.mode + offset)
      }
    }
  }

  flawed
}

// Returns the logarithm of the hat's lowest point, over the proposals that round down to `offset`.
fn ln_hat(peak: Peak, offset: Int) -> F64 {
  farthest = (F64(offset) + 0.5 - peak.hat_center()).abs() + 0.5
  min(0.0, 2.0 * (peak.hat_width() / (2.0 * farthest)).ln())
}
