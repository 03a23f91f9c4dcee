// Adds up the logarithm of each factor, one at a time.
fn plain_bend(from: Int, to: Int) -> F64 {
  var sum = 0.0
  for n in min(from, to)..max(from, to) { sum += (F64(n + 1) / F64(from + 1)).ln() }
  if to < from { -sum } else { sum }
}

fn is_accurate(found: F64, expected: F64) -> Bool {
  (found - expected).abs() <= 5e-12 + 1e-13 * expected.abs()
}

const near_edges = [0, 1, 2, 15, 990, 1022, 1023, 1024, 1025, 1090, 1091, 5000]

test "a bend is right on both sides of the table's end" {
  from = each(near_edges)
  to = each(near_edges)
  expect is_accurate(factorial_bend(from, to), plain_bend(from, to))
}

test "a bend is the sum of its factors' logarithms" (from: u32, step: i16) {
  to = max(Int(from) + step, 0)
  expect is_accurate(factorial_bend(from, to), plain_bend(from, to))
}

// The expected values are from mpmath's loggamma, at 80 digits.
test "a bend keeps its digits for huge counts" {
  (from, to, expected) = each(
    (0, 1_000_000, 12815518.384658169),
    (1_000_000, 0, 999993.1733056045),
    (1_000_000_000, 1_000_050_000, 1.249954166562526),
    (1_000_000_000_000, 999_997_000_000, 4.5000060000045),
    (1_000_000_000_000_000, 1_000_000_100_000_000, 4.999999783333339),
    (1_000_000_000_000_000, 1_064_000_000_000_000, 2005655938297.5774),
    (1_000_000_000_000_000, 1_065_000_000_000_000, 2068161106878.6501),
    (9_223_372_036_854_775_807, 9_223_372_026_854_775_807, 5.421010864928781),
    (9_223_372_026_854_775_807, 9_223_372_036_854_775_807, 5.421010865803735),
  )

  expect is_accurate(factorial_bend(from, to), expected)
}

expect (ln_ratio(1e30, 1e30, 1e10) * 1e20 - 1.0).abs() < 1e-15
expect is_accurate(ln_ratio(1e-30, 1.0, -1.0), -69.07755278982137)
