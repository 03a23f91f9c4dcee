import random
import tallies { BadRung, Tally }
import ../sampling/fairness { follows, follows_bell }
import ./support/by_hand { every_ladder }
import ./support/inputs { Amount, table_of, tally_of }
import ./support/rules { is_contained }

// Makes a table afresh, as a user does from saved counts.
fn saved(counts: [Int]) -> Tally<Text> {
  tally_of(List.filled_by(counts.size, at => ("abcd"[at..at + 1], counts[at])))
}

fn original() -> Tally<Text> { saved([5, 0, 3, 2]) }

fn six_and_three() -> List<Tally<Text>> { [saved([4, 0, 1, 1]), saved([2, 0, 1, 0])] }

fn counts_after_adding(size: Int) -> List<List<Int>> {
  var rng = random.new(1)
  original().add_rung(six_and_three(), size, edit rng).map(rung => rung.counts)
}

expect counts_after_adding(0) == [[4, 0, 1, 1], [2, 0, 1, 0], [0, 0, 0, 0]]
expect counts_after_adding(3) == [[4, 0, 1, 1], [2, 0, 1, 0], [2, 0, 1, 0]]
expect counts_after_adding(10) == [[5, 0, 3, 2], [4, 0, 1, 1], [2, 0, 1, 0]]

test "a ladder can be added to again, and each rung has all of the categories" {
  var rng = random.new(1)
  three = original().add_rung(six_and_three(), 2, edit rng)
  four = original().add_rung(three, 1, edit rng)
  expect four.map(rung => rung.total) == [6, 3, 2, 1]
  expect four.all(rung => rung.categories() == ["a", "b", "c", "d"])
}

test "rungs that are added in any order are nested, and leave the others alone" (
  amounts: List<Amount>,
  wanted: List<Amount>,
  seed: u64,
) {
  var rng = random.new(seed), rungs = List<Tally<Int>>()
  whole = table_of(amounts)
  for amount in wanted {
    size = amount.up_to(whole.total)
    place = rungs.count(rung => rung.total >= size)
    var longer = whole.add_rung(rungs, size, edit rng)
    for at in 1..longer.size { expect is_contained(longer[at], longer[at - 1]) }

    added = longer.remove(place)
    expect added.counts.sum() == size and is_contained(added, whole)
    expect longer.map(rung => rung.counts) == rungs.map(rung => rung.counts)
    rungs.insert(place, tallies.from_counts(added.counts))
  }
}

test "a rung between two others contains the lower one, even if few draws would" {
  var rng = random.new(1)
  whole = saved([1_000_000, 3])
  rungs = whole.add_rung([saved([900_000, 3]), saved([0, 3])], 4, edit rng)
  expect rungs[1].counts == [1, 3]
}

test "a seed adds the same rung between the same counts, whatever the rest of the ladder is" {
  var rng = random.new(1), again = random.new(1)
  (high, low) = (saved([4_800_000_000, 3_200_000_000]), saved([1_500_000_000, 1_000_000_000]))
  under_rung = saved([6_000_000_000, 4_000_000_000]).add_rung([high, low], 5_000_000_000, edit rng)
  under_original = high.add_rung([low, saved([6, 4])], 5_000_000_000, edit again)
  expect under_rung[1].counts == [3_000_022_845, 1_999_977_155]
  expect under_original[0].counts == [3_000_022_845, 1_999_977_155]
}

test "adding a rung takes one random number, even if nothing is left to chance" {
  var rng = random.new(1), again = random.new(1)
  expect saved([6, 4]).add_rung([], 10, edit rng).map(rung => rung.counts) == [[6, 4]]
  _ = again.next()
  expect rng.stand_in() == again.stand_in()
}

test "a rung at the bottom is a fair subsample of the one above it" {
  chances = Map<List<Int>, F64>.of_pairs([([2, 0, 0, 0], 1.0), ([1, 0, 1, 0], 2.0)])
  expect follows(chances, (edit rng) => original().add_rung(six_and_three(), 2, edit rng)[2].counts)
}

test "a ladder's first rung is a fair subsample of the original" {
  chances = Map<List<List<Int>>, F64>.of_pairs([
    ([[1, 0, 0, 0]], 5.0),
    ([[0, 0, 1, 0]], 3.0),
    ([[0, 0, 0, 1]], 2.0),
  ])

  expect follows(chances, (edit rng) => {
    original().add_rung([], 1, edit rng).map(rung => rung.counts)
  })
}

test "a ladder is as likely as one that's picked by hand, whichever rung was added" {
  whole = tallies.from_counts([3, 1, 3])
  weights = every_ladder(whole.counts, [5, 3, 1])
  size = each(5, 3, 1)
  expect follows(weights, (edit rng) => {
    rungs = whole.ladder([5, 3, 1].filter(other => other != size), edit rng)
    whole.add_rung(rungs, size, edit rng).map(rung => rung.counts)
  })
}

test "a rung between two huge ones is a fair subsample of the original, with the right spread" {
  whole = tallies.from_counts([1 << 60, 3 << 60])
  variance = F64(1 << 60) * 0.25 * 0.75 * 0.75
  expect follows_bell(1 << 58, variance, (edit rng) => {
    whole.add_rung(whole.ladder([3 << 60, 1 << 59], edit rng), 1 << 60, edit rng)[1].counts[0]
  })
}

test "a rung can be added to a ladder of the largest table, or of one with no categories" {
  var rng = random.new(1)
  rungs = saved([Int.max_value()]).add_rung([saved([1 << 62]), saved([5])], 1000, edit rng)
  expect rungs.map(rung => rung.counts) == [[1 << 62], [1000], [5]]
  expect saved([]).add_rung([saved([])], 0, edit rng).map(rung => rung.total) == [0, 0]
}

test "a size that the original can't give is refused, even before a bad rung" {
  var rng = random.new(1)
  (size, rungs) = (each(-1, 11), each(six_and_three(), six_and_three().reversed()))
  expect original().add_rung(rungs, size, edit rng) fails :size_out_of_range(size, 10)
  expect rng.stand_in() == random.new(1).stand_in()
}

// Returns the position of the rung that's refused.
fn fault_in(rungs: [Tally<Text>]) -> Int? {
  var rng = random.new(1)
  _ = original().add_rung(rungs, each(0, 2, 8), edit rng) catch BadRung(bad) {
    expect rng.stand_in() == random.new(1).stand_in()
    return bad.position
  }

  none
}

test "a rung with more of a category than the table above it is refused" {
  expect fault_in(six_and_three().reversed()) == 1
  expect fault_in([saved([0, 1, 0, 0])]) == 0

  // The second is smaller than the first, and fits in the original.
  expect fault_in([saved([4, 0, 1, 1]), saved([0, 0, 0, 2])]) == 1
}

test "a rung with other categories, or another order, is refused" {
  second = each(
    tally_of([("d", 0), ("c", 1), ("b", 0), ("a", 2)]),
    tally_of([("a", 2), ("c", 1)]),
    tally_of([("a", 2), ("b", 0), ("c", 1)]),
    tally_of([("a", 2), ("b", 0), ("c", 1), ("d", 0), ("e", 0)]),
    tally_of([("a", 2), ("b", 0), ("c", 1), ("e", 0)]),
    tally_of([("a", 2), ("d", 0), ("c", 1), ("b", 0)]),
  )

  expect fault_in([saved([4, 0, 1, 1]), second]) == 1
}

test "the refusal gives the first rung at fault" {
  expect fault_in(six_and_three()) is none
  expect fault_in(six_and_three() + [saved([3, 0, 0, 0]), saved([9])]) == 2
  expect "{BadRung { position: 2 }}"
    == "the rung at position 2 has to have the same categories as the table above it, "
      + "in the same order, and no more of any"
}
