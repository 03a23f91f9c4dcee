// Helpers that compare many draws with the chances that they should have. They call none of the
// package's code. Each test fixes its seed, so it gives the same verdict on every run.

import random { Rng }

const draws = 20_000

// Whether `draw` gives its outcomes in proportion to their weights, by Pearson's chi-squared test.
// An outcome that has no weight fails it at once.
pub fn follows<T: Key + Copy + Owned, E>(
  weights: Map<T, F64>,
  draw: fn(edit Rng) -> T fails E,
) -> Bool fails E {
  var rng = random.new(2027), seen = Map<T, Int>()
  for _ in 0..draws { seen.increment(draw(edit rng)) }
  if seen.any((outcome, _) => not weights.has(outcome)) { return false }

  // The test needs enough draws in each bin, so rare outcomes share one with their neighbors.
  scale = F64(draws) / weights.values().sum()
  var bins: List<Bin> = [Bin {}], remaining = F64(draws)
  for outcome, weight in weights {
    if bins[bins.size - 1].expected >= 20.0 and remaining >= 20.0 { bins.push(Bin {}) }
    edit bin = bins[bins.size - 1]
    bin.expected += weight * scale
    bin.seen += F64(seen.get(outcome) else 0)
    remaining -= weight * scale
  }

  statistic = bins.sum(bin => (bin.seen - bin.expected).powi(2) / bin.expected)
  statistic < critical_value(max(bins.size - 1, 1))
}

data Bin { expected: F64 = 0.0, seen: F64 = 0.0 }

// A fair draw exceeds this about once in 300,000 tests (Wilson and Hilferty's formula).
fn critical_value(freedom: Int) -> F64 {
  spread = 2.0 / (9.0 * F64(freedom))
  F64(freedom) * (1.0 - spread + 4.5 * spread.sqrt()).powi(3)
}

// Whether `draw` follows a bell curve, as a very wide distribution does. Its last two bits have to
// be even too, which they wouldn't be if a count past 2^53 had gone through a float.
pub fn follows_bell<E>(mean: Int, variance: F64, draw: fn(edit Rng) -> Int fails E) -> Bool
    fails E {
  var weights = Map<(Int, Int), F64>()
  for quarter in -28..28 {
    chance = (F64(quarter + 1) / 32.0.sqrt()).erf() - (F64(quarter) / 32.0.sqrt()).erf()
    for last_bits in 0..4 { weights[(quarter, last_bits)] = chance }
  }

  follows(weights, (edit rng) => {
    count = draw(edit rng)
    quarter = (4.0 * F64(count - mean) / variance.sqrt()).floor()
    (quarter.to_int() else panic("the variance is positive"), count % 4)
  })
}

// Returns the logarithm of the number of ways to choose `k` of `n` things.
pub fn ln_choose(n: Int, k: Int) -> F64 {
  var sum = 0.0
  for i in 0..min(k, n - k) { sum += (F64(n - i) / F64(i + 1)).ln() }
  sum
}

// Returns a weight for each count from `low` to `high`, given its logarithm.
pub fn weights_from(low: Int, high: Int, ln_weight: fn(Int) -> F64) -> Map<Int, F64> {
  logs = List.filled_by(high - low + 1, at => (low + at, ln_weight(low + at)))
  largest = logs.max_by(entry => entry.1) else panic("there's at least one count")
  Map.of(logs, ((count, log)) => (count, (log - largest.1).exp()))
}

test "a fair coin passes, and one that's off by 2% doesn't" {
  coin = Map.of_pairs([(true, 1.0), (false, 1.0)])
  expect follows(coin, (edit rng) => rng.chance(0.5))
  expect not follows(coin, (edit rng) => rng.chance(0.52))
}

test "a bell curve passes, and one that's 6% too wide doesn't" {
  expect follows_bell(1 << 40, 1e12, (edit rng) => bell(1e6, edit rng))
  expect not follows_bell(1 << 40, 1e12, (edit rng) => bell(1.06e6, edit rng))
}

fn bell(deviation: F64, edit rng: Rng) -> Int {
  (1 << 40) + ((deviation * rng.normal()).to_int() else panic("a normal draw is finite"))
}
