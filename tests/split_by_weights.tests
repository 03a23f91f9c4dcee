import random
import tallies
import ../sampling/fairness { follows }
import ./support/by_hand { every_deal }
import ./support/inputs { Amount, table_of }
import ./support/rules { adds_back }

test "the parts add back, whatever the weights" (
  amounts: List<Amount>,
  numbers: List<F64>,
  seed: u64,
) {
  var rng = random.new(seed)
  whole = table_of(amounts)
  weights = numbers.filter(number => number.is_finite()).map(number => number.abs())
  if weights.all(weight => weight == 0.0) {
    expect whole.split_by_weights(weights, edit rng) fails :no_parts
    return
  }

  parts = whole.split_by_weights(weights, edit rng)
  expect parts.size == weights.size and adds_back(parts, whole)
  for at, part in parts { expect weights[at] > 0.0 or part.total == 0 }
}

test "a split is as likely as one that sends each unit by hand" {
  whole = tallies.from_counts([2, 0, 3])
  weights = [5.0, 0.0, 1.0, 2.0]
  outcomes = every_deal(whole.counts, weights, piles => some(piles))

  // Only the proportions matter, even if the weights are the smallest floats or their sum
  // overflows.
  scale = each(1.0, F64.from_bits(1), 3e307)
  scaled = weights.map(weight => weight * scale)
  expect follows(
    outcomes,
    (edit rng) => whole.split_by_weights(scaled, edit rng).map(part => part.counts),
  )
}

test "a weight that's too small to change the sum still gets its share" {
  var rng = random.new(1), weights = [1.0, 1.0]
  light = each(0, 1)
  weights[light] = 2e-17
  parts = tallies.from_counts([5_000_000_000_000_000_000]).split_by_weights(weights, edit rng)
  expect 50 < parts[light].total < 150
}

test "a weight of -0.0 gives an empty part, which uses no random numbers" {
  var rng = random.new(1)
  parts = tallies.from_counts([6, 4]).split_by_weights([-0.0, 2.0], edit rng)
  expect parts.map(part => part.counts) == [[0, 0], [6, 4]]
  expect rng.stand_in() == random.new(1).stand_in()
}

test "a weight that's negative or isn't finite is refused" {
  var rng = random.new(1)
  weight = each(-1.0, F64.nan(), F64.infinity())
  expect tallies.from_counts([2, 3]).split_by_weights([1.0, weight], edit rng) fails :bad_weight(1)
}

test "a bad weight is refused as that, even if no weight is positive" {
  var rng = random.new(1)
  whole = tallies.from_counts([6, 4])
  expect whole.split_by_weights([0.0, F64.nan()], edit rng) fails :bad_weight(1)
  expect rng.stand_in() == random.new(1).stand_in()
}
