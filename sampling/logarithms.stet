// Logarithms of ratios, which stay accurate when both sides are huge.
//
// The chance of a draw is a ratio of factorials. The usual way to get its logarithm is to subtract
// values of `ln_gamma`, but ln(n!) is about 3e16 for n = 1e15, and a float that large has nothing
// after its point. So the large parts are canceled here by algebra, before anything is rounded.

import math { tau }

const table_size = 1024
const ln_factorials: List<F64> = List.filled_by(table_size, n => F64(n + 1).ln_gamma())
const ln_successors: List<F64> = List.filled_by(table_size, n => F64(n + 1).ln())
const half_ln_tau = tau.ln() / 2.0

// Returns ln(above / below). `excess` is above - below, as it was before those were rounded.
pub fn ln_ratio(above: F64, below: F64, excess: F64) -> F64 {
  if excess.abs() < below / 2.0 { (excess / below).log1p() } else { (above / below).ln() }
}

// Returns ln(to! / from!) - (to - from) * ln(from + 1), which is how far ln(n!) has curved away
// from the line that it follows at `from`. The lines of a draw's factorials nearly cancel, so the
// caller adds them all at once, by `ln_ratio`.
pub fn factorial_bend(from: Int, to: Int) -> F64 {
  require from >= 0, to >= 0

  step = F64(to - from)
  if from < table_size and to < table_size {
    return ln_factorials[to] - ln_factorials[from] - step * ln_successors[from]
  }

  stirling_bend(F64(from) + 1.0, F64(to) + 1.0, step) + (stirling_error(to) - stirling_error(from))
}

// Returns the bend of Stirling's formula, which is (end - 1/2) * ln(end / start) - step.
fn stirling_bend(start: F64, end: F64, step: F64) -> F64 {
  gap = step / (start + end)
  if gap.abs() > 1.0 / 32.0 { return (end - 0.5) * (end / start).ln() - step }

  // Here the two terms nearly cancel. The logarithm is 2 * (gap + gap^3 / 3 + gap^5 / 5 + …), and
  // `step` can be taken from the first term of that series exactly.
  square = gap * gap
  series = 1.0 / 3.0 + square * (1.0 / 5.0 + square * (1.0 / 7.0 + square * (1.0 / 9.0)))
  gap * (step - 1.0 + (2.0 * end - 1.0) * square * series)
}

// Returns ln(n!) less Stirling's formula for it, taken at n + 1.
fn stirling_error(n: Int) -> F64 {
  require n >= 0

  next = F64(n) + 1.0
  if n < table_size {
    return ln_factorials[n] - (next - 0.5) * ln_successors[n] + next - half_ln_tau
  }

  inverse = 1.0 / next
  inverse * (1.0 / 12.0 - inverse * inverse * (1.0 / 360.0))
}
