import random
import tallies
import ../sampling/fairness { follows }
import ./support/by_hand { every_ladder }
import ./support/inputs { Amount, table_of }
import ./support/rules { is_contained }

test "each rung has its size, and fits in the one above" (
  amounts: List<Amount>,
  wanted: List<Amount>,
  seed: u64,
) {
  var rng = random.new(seed), above = table_of(amounts)
  sizes = wanted.map(amount => amount.up_to(above.total)).sorted().reversed()
  rungs = above.ladder(sizes, edit rng)
  expect rungs.map(rung => rung.counts.sum()) == sizes
  for rung in rungs {
    expect is_contained(rung, above)
    above = rung
  }
}

test "a ladder is as likely as one that's picked by hand" {
  whole = tallies.from_counts([3, 1, 4])
  weights = every_ladder(whole.counts, [5, 2])
  expect follows(weights, (edit rng) => whole.ladder([5, 2], edit rng).map(rung => rung.counts))
}

test "a rung may be the whole table, the same as the one above, or empty" {
  var rng = random.new(1)
  whole = tallies.from_counts([600, 400])
  rungs = whole.ladder([1000, 500, 500, 0], edit rng)
  expect rungs[0].counts == [600, 400] and rungs[1].counts == rungs[2].counts
  expect rungs[3].counts == [0, 0]
  expect whole.ladder([], edit rng).is_empty()
}

test "a ladder that can't be nested is refused" {
  var rng = random.new(1)
  whole = tallies.from_counts([6, 4])
  expect whole.ladder([8, 3, 4], edit rng) fails :rung_too_large(2)
  expect whole.ladder([11, 3], edit rng) fails :size_out_of_range(11, 10)
  expect whole.ladder([8, -1], edit rng) fails :size_out_of_range(-1, 10)
}

test "the first size at fault is refused, for its range before its order" {
  var rng = random.new(1)
  whole = tallies.from_counts([6, 4])
  expect whole.ladder([3, 11], edit rng) fails :size_out_of_range(11, 10)
  expect whole.ladder([3, 4, 11], edit rng) fails :rung_too_large(1)
  expect rng.stand_in() == random.new(1).stand_in()
}
