// An added rung has to be fair whichever seed each run of a user's script starts from.

import random { Rng }
import tallies { Tally }
import ../sampling/fairness { follows, follows_bell }
import ./support/by_hand { every_ladder }

// Where a run's generator starts. Runs that name the same seed get the same numbers.
type Start = carried_on | first_seed | second_seed

// What a run does to the saved ladder. Sizes are in a unit that the test chooses.
type Run = draw(List<Int>) | add(Int, Start) | drop(Int)

data Seeds { first: u64, second: u64 }

fn random_seeds(edit source: Rng) -> Seeds { Seeds { first: source.next(), second: source.next() } }

// Makes the runs in order. The first starts from the first seed.
fn ladder_after(runs: [Run], whole: Tally<Int>, unit: Int, seeds: Seeds) -> List<Tally<Int>> {
  var rng = random.new(seeds.first), rungs = List<Tally<Int>>()
  for run in runs {
    match run {
      :draw(sizes) => rungs = whole.ladder(sizes.map(size => size * unit), edit rng)
      :drop(size) => rungs.retain(rung => rung.total != size * unit)
      :add(size, start) => {
        if start is :first_seed { rng = random.new(seeds.first) }
        if start is :second_seed { rng = random.new(seeds.second) }
        rungs = whole.add_rung(rungs, size * unit, edit rng)
      }
    }
  }

  rungs
}

fn last_size(runs: [Run]) -> Int {
  some(:add(size, _)) = runs.last() else panic("the last run adds a rung")
  size
}

// Returns the first count of the rung that's added last.
fn added_count(runs: [Run], whole: Tally<Int>, unit: Int, seeds: Seeds) -> Int {
  rungs = ladder_after(runs, whole, unit, seeds)
  rungs[rungs.count(rung => rung.total > last_size(runs) * unit)].counts[0]
}

// Returns that count for each of the seeds that a user is likely to choose: 0, 1, 2 and so on.
fn added_from_small_seeds(runs: [Run], whole: Tally<Int>) -> List<Int> {
  List.filled_by(100_000, seed => {
    added_count(runs, whole, 1, Seeds { first: u64(seed), second: u64(seed) + 1_000_000_007 })
  })
}

fn mean(counts: [Int]) -> F64 { F64(counts.sum()) / F64(counts.size) }

fn has_deviation(counts: [Int], deviation: F64) -> Bool {
  center = mean(counts)
  variance = counts.sum(count => (F64(count) - center).powi(2)) / F64(counts.size)
  (variance.sqrt() / deviation - 1.0).abs() <= 0.02
}

fn votes() -> Tally<Int> { tallies.from_counts([6_000_000_000, 4_000_000_000]) }

// Tries the sizes 5, 3 and 1 in every order, with every start for each run after the first.
fn each_history() -> List<Run> {
  (a, b, c) = each((5, 3, 1), (5, 1, 3), (3, 5, 1), (3, 1, 5), (1, 5, 3), (1, 3, 5))
  [each(Run.draw([a]), Run.add(a, :first_seed)), :add(b, each(Start.all)), :add(c, each(Start.all))]
}

fn is_as_if_by_hand(runs: [Run]) -> Bool {
  whole = tallies.from_counts([3, 1, 3])
  follows(every_ladder(whole.counts, [5, 3, 1]), (edit source) => {
    ladder_after(runs, whole, 1, random_seeds(edit source)).map(rung => rung.counts)
  })
}

// Whether the rung that's added last has the spread of a subsample of the original.
fn has_huge_spread(runs: [Run]) -> Bool {
  (whole, size, unit) = (tallies.from_counts([2 << 40, 6 << 40]), last_size(runs), 1 << 40)
  variance = F64(size * unit) * 0.25 * 0.75 * F64(8 - size) / 8.0
  follows_bell(size * unit / 4, variance, (edit source) => {
    added_count(runs, whole, unit, random_seeds(edit source))
  })
}

test "a small rung that's added from its ladder's seed has the right mean" {
  whole = tallies.from_counts([5, 0, 3, 2])
  counts = added_from_small_seeds([:draw([6]), :add(3, :first_seed)], whole)
  expect (mean(counts) - 1.5).abs() <= 0.02
}

test "a huge rung that's added from its ladder's seed has the right spread" {
  (drawn, added, deviation) =
    each((2_500_000_000, 5_000_000_000, 24_495.0), (5_000_000_000, 2_500_000_000, 21_213.0))

  counts = added_from_small_seeds([:draw([drawn]), :add(added, :first_seed)], votes())
  expect has_deviation(counts, deviation)
}

test "a rung that's added from the seed of another added rung has the right spread" {
  runs: List<Run> = [
    :draw([8_000_000_000]),
    :add(5_000_000_000, :second_seed),
    :add(2_500_000_000, :second_seed),
  ]

  expect has_deviation(added_from_small_seeds(runs, votes()), 21_213.0)
}

test "a ladder is as likely as one that's picked by hand, however its runs were seeded" {
  set_time_limit(120s)
  expect is_as_if_by_hand(each_history())
}

test "a huge rung has the right spread, however its ladder's runs were seeded" {
  set_time_limit(120s)
  expect has_huge_spread(each_history())
}

test "a rung that's dropped can be added again from its seed, beside one that was drawn from it" {
  (again, beside, other) = each((5, 3, 1), (3, 5, 1), (3, 1, 5), (1, 3, 5))
  runs: List<Run> = [
    :draw([other]),
    :add(again, :first_seed),
    :add(beside, :first_seed),
    :drop(again),
    :add(again, :first_seed),
  ]

  expect is_as_if_by_hand(runs) and has_huge_spread(runs)
}

// The last run asks for the same size as an earlier one, between rungs of the same sizes.
test "two huge rungs can be dropped and added in turn, from one seed" {
  (a, b) = each((5, 3), (3, 5))
  expect has_huge_spread([
    :draw([a]),
    :add(b, :first_seed),
    :drop(a),
    :add(a, :first_seed),
    :drop(b),
    :add(b, :first_seed),
  ])
}

test "a seed repeats an added rung, and a generator that's carried on doesn't" {
  var rng = random.new(1), again = random.new(1)
  rungs = [tallies.from_counts([1_500_000_000, 1_000_000_000])]
  first = votes().add_rung(rungs, 5_000_000_000, edit rng)[0].counts
  expect votes().add_rung(rungs, 5_000_000_000, edit again)[0].counts == first
  expect votes().add_rung(rungs, 5_000_000_000, edit rng)[0].counts != first
}
