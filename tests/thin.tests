import random
import tallies
import ../sampling/fairness { follows, follows_bell }
import ./support/by_hand { every_deal }
import ./support/inputs { Amount, table_of }
import ./support/rules { is_contained }

test "a thinning fits in its table" (amounts: List<Amount>, probability: F64, seed: u64) {
  var rng = random.new(seed)
  whole = table_of(amounts)
  if 0.0 <= probability <= 1.0 {
    thinned = whole.thin(probability, edit rng)
    expect is_contained(thinned, whole) and thinned.total == thinned.counts.sum()
  } else {
    expect whole.thin(probability, edit rng) fails :bad_probability
  }
}

test "0 keeps nothing, and 1 keeps everything" (amounts: List<Amount>, seed: u64) {
  var rng = random.new(seed)
  whole = table_of(amounts)
  expect whole.thin(0.0, edit rng).total == 0
  expect whole.thin(1.0, edit rng).to_map() == whole.to_map()
}

test "-0.0 keeps nothing, and uses no random numbers" {
  var rng = random.new(1)
  expect tallies.from_counts([6, 4]).thin(-0.0, edit rng).counts == [0, 0]
  expect rng.stand_in() == random.new(1).stand_in()
}

test "a thinning is as likely as one that tosses a coin for each unit" {
  probability = each(0.1, 0.5, 0.8)
  whole = tallies.from_counts([3, 0, 1, 5, 2])
  weights = every_deal(whole.counts, [probability, 1.0 - probability], piles => some(piles[0]))
  expect follows(weights, (edit rng) => whole.thin(probability, edit rng).counts)
}

test "each category of a huge table varies as if it were thinned alone" {
  whole = tallies.from_counts([1_000_000_000, 6_000_000_000, 3_000_000_000])
  at = each(0..3)
  variance = F64(whole.counts[at]) * 0.2 * 0.8
  expect follows_bell(
    whole.counts[at] / 5,
    variance,
    (edit rng) => whole.thin(0.2, edit rng).counts[at],
  )
}

test "a number that isn't a probability is refused" {
  var rng = random.new(1)
  probability = each(-0.1, 1.1, F64.nan(), F64.infinity())
  expect tallies.from_counts([2, 3]).thin(probability, edit rng) fails :bad_probability
}
