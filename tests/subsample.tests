import random
import tallies
import ../sampling/fairness { follows, follows_bell }
import ./support/by_hand { every_deal }
import ./support/inputs { Amount, table_of }
import ./support/rules { is_contained }

test "a subsample has its size, and fits in its table" (
  amounts: List<Amount>,
  amount: Amount,
  seed: u64,
) {
  var rng = random.new(seed)
  whole = table_of(amounts)
  for size in [
    amount.up_to(whole.total),
    whole.total - amount.up_to(whole.total),
    whole.total / 2,
  ] {
    sample = whole.subsample(size, edit rng)
    expect sample.counts.sum() == size and is_contained(sample, whole)
  }
}

test "a subsample is as likely as one that's picked by hand" {
  size = each(1, 4, 9)
  whole = tallies.from_counts([3, 0, 1, 5, 2])
  weights = every_deal(whole.counts, [1.0, 1.0], piles => if piles[0].sum() == size {
    some(piles[0])
  } else {
    none
  })

  expect follows(weights, (edit rng) => whole.subsample(size, edit rng).counts)
}

test "each category of a huge table gets its share, with the right spread" {
  whole = tallies.from_counts([1_000_000_000, 6_000_000_000, 3_000_000_000])
  at = each(0..3)
  share = F64(whole.counts[at]) / 1e10
  variance = 2e9 * share * (1.0 - share) * 0.8
  expect follows_bell(whole.counts[at] / 5, variance, (edit rng) => {
    whole.subsample(2_000_000_000, edit rng).counts[at]
  })
}

test "a subsample keeps the names, and its seed repeats it" {
  votes =
    tallies.from_map(Map<Text, Int>.of_pairs([("yes", 900_000), ("blank", 0), ("no", 700_000)]))
  var rng = random.new(7), again = random.new(7)
  poll = votes.subsample(100_000, edit rng)
  expect poll.categories() == ["yes", "blank", "no"] and poll.get("blank") == 0
  expect votes.subsample(100_000, edit again).to_map() == poll.to_map()
  expect votes.subsample(100_000, edit again).to_map() != poll.to_map()
}

test "a size that the table can't give is refused" {
  var rng = random.new(1)
  whole = tallies.from_counts([2, 3])
  expect whole.subsample(6, edit rng) fails :size_out_of_range(6, 5)
  expect whole.subsample(-1, edit rng) fails :size_out_of_range(-1, 5)
}
