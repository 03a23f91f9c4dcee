// Rejection is only fair if its hat covers the distribution and its bounds hold. A small gap would
// be too faint for a test of random draws to see, so these are checked directly.

import ./rejection { Peak }

const rounding = 1e-11

// Returns the counts at which something is wrong, among those near the mode and those at each tenth
// of a standard deviation out to twelve.
pub fn flaws(peak: Peak, ln_height: fn(Int) -> F64) -> List<Int> {
  var flawed = List<Int>()
  for step in -120..=120 {
    for distance in [F64(step), F64(step) / 10.0 * peak.variance.sqrt()] {
      offset = distance.to_int(peak.lowest - peak.mode, peak.highest - peak.mode) else continue
      height = ln_height(peak.mode + offset)
      (low, high) = peak.ln_height_bounds(offset)
      if not (low - rounding <= height <= min(high, ln_hat(peak, offset)) + rounding) {
        flawed.push(peak.mode + offset)
      }
    }
  }

  flawed
}

// Returns the logarithm of the hat's lowest point, over the proposals that round down to `offset`.
fn ln_hat(peak: Peak, offset: Int) -> F64 {
  farthest = (F64(offset) + 0.5 - peak.hat_center()).abs() + 0.5
  min(0.0, 2.0 * (peak.hat_width() / (2.0 * farthest)).ln())
}

// Whether a wide peak's heights are those of Stirling's series, out to twelve standard deviations.
// The terms that are left out shrink with the variance, so this is sharpest where a peak is too
// wide to work out a step at a time.
pub fn follows_series(peak: Peak, skew: F64, ln_height: fn(Int) -> F64) -> Bool {
  for deviations in -12..=12 {
    offset = (F64(deviations) * peak.variance.sqrt()).to_int_clamped()
    distance = F64(offset) - peak.mean_past_mode
    square = distance * distance / peak.variance
    series = -0.5 * (square + skew * distance / peak.variance * (1.0 - square / 3.0))
    left_out = (1.0 + square).powi(2) / peak.variance
    if not ((ln_height(peak.mode + offset) - series).abs() <= left_out + rounding) { return false }
  }

  true
}
