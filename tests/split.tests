import random
import tallies
import ../sampling/fairness { follows }
import ./support/by_hand { every_deal }
import ./support/inputs { Amount, shares_of, table_of }
import ./support/rules { adds_back }

test "the parts have their sizes, and add back" (
  amounts: List<Amount>,
  wanted: List<Amount>,
  seed: u64,
) {
  var rng = random.new(seed)
  whole = table_of(amounts)
  var sizes = shares_of(whole.total, wanted)
  sizes.push(whole.total - sizes.sum())
  parts = whole.split(sizes, edit rng)
  expect parts.map(part => part.counts.sum()) == sizes and adds_back(parts, whole)
}

test "even parts add back" (amounts: List<Amount>, more_parts: u8, seed: u64) {
  var rng = random.new(seed)
  whole = table_of(amounts)
  expect adds_back(whole.split_evenly(Int(more_parts) + 1, edit rng), whole)
}

test "a split is as likely as one that's dealt by hand" {
  whole = tallies.from_counts([3, 1, 4])
  weights = every_deal(whole.counts, [1.0, 1.0, 1.0], piles => {
    if piles.map(pile => pile.sum()) == [3, 3, 2] { some(piles) } else { none }
  })

  expect follows(weights, (edit rng) => whole.split([3, 3, 2], edit rng).map(part => part.counts))
  expect follows(weights, (edit rng) => whole.split_evenly(3, edit rng).map(part => part.counts))
}

test "the first of the even parts get the units that are left over" {
  var rng = random.new(1)
  whole = tallies.from_counts([2, 3])
  expect whole.split_evenly(3, edit rng).map(part => part.total) == [2, 2, 1]
  expect whole.split_evenly(7, edit rng).map(part => part.total) == [1, 1, 1, 1, 1, 0, 0]
  expect whole.split_evenly(1, edit rng).map(part => part.to_map()) == [whole.to_map()]
}

test "a part may be empty or the whole table, which uses no random numbers" {
  var rng = random.new(1)
  parts = tallies.from_counts([6, 4]).split([0, 10, 0], edit rng)
  expect parts.map(part => part.counts) == [[0, 0], [6, 4], [0, 0]]
  expect rng.stand_in() == random.new(1).stand_in()
}

test "a table with no units can be split into no parts" {
  var rng = random.new(1)
  expect tallies.from_counts(List.filled(each(0, 3), 0)).split([], edit rng).is_empty()
}

test "a split that would lose or invent units is refused" {
  var rng = random.new(1)
  whole = tallies.from_counts([6, 4])
  expect whole.split([5, 4], edit rng) fails :wrong_sum_of_sizes(10)
  expect whole.split([5, 6], edit rng) fails :wrong_sum_of_sizes(10)
  expect whole.split([], edit rng) fails :wrong_sum_of_sizes(10)
  expect whole.split([-1, 10, 1], edit rng) fails :size_out_of_range(-1, 10)
  expect whole.split_evenly(each(0, -1), edit rng) fails :no_parts
}

test "the first size that's out of range is refused, even if the sizes add up" {
  var rng = random.new(1)
  expect tallies.from_counts([6, 4]).split([11, -1], edit rng) fails :size_out_of_range(11, 10)
  expect rng.stand_in() == random.new(1).stand_in()
}

test "sizes whose sum would wrap around to the total are refused" {
  var rng = random.new(1)
  most = Int.max_value()
  expect tallies.from_counts([most])
    .split([most, most, most, 2], edit rng) fails :wrong_sum_of_sizes(_)
}

test "an even split into over 10,000,000 parts is refused, and uses no random numbers" {
  var rng = random.new(1)
  (counts, parts): (List<Int>, Int) = each(
    ([5, 3], 10_000_001),
    ([5, 3], 1_000_000_000_000),
    ([5, 3], Int.max_value()),
    ([], 10_000_001),
  )

  expect tallies.from_counts(counts).split_evenly(parts, edit rng) fails :too_many_parts(10_000_000)
  expect rng.stand_in() == random.new(1).stand_in()
}
