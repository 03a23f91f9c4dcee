// An added rung has to be fair whichever seed each run of a user's script starts from.

import random { Rng }
import tallies { Tally }
import ../sampling/fairness { follows, follows_bell }
import ./support/by_hand { every_ladder }

const seeds = 100_000

fn votes() -> Tally<Int> { tallies.from_counts([6_000_000_000, 4_000_000_000]) }

// Each of these is a run of a script, which starts from its seed.
fn ladder_from(seed: Int, whole: Tally<Int>, size: Int) -> List<Tally<Int>> {
  var rng = random.new(seed)
  whole.ladder([size], edit rng)
}

fn add_from(seed: Int, whole: Tally<Int>, rungs: [Tally<Int>], size: Int) -> List<Tally<Int>> {
  var rng = random.new(seed)
  whole.add_rung(rungs, size, edit rng)
}

fn mean(counts: [Int]) -> F64 { F64(counts.sum()) / F64(counts.size) }

fn has_deviation(counts: [Int], deviation: F64) -> Bool {
  center = mean(counts)
  variance = counts.sum(count => (F64(count) - center).powi(2)) / F64(counts.size)
  (variance.sqrt() / deviation - 1.0).abs() <= 0.02
}

test "a small rung that's added from its ladder's seed has the right mean" {
  whole = tallies.from_counts([5, 0, 3, 2])
  counts = List.filled_by(seeds, seed => {
    add_from(seed, whole, ladder_from(seed, whole, 6), 3)[1].counts[0]
  })

  expect (mean(counts) - 1.5).abs() <= 0.02
}

test "a huge rung that's added from its ladder's seed has the right spread" {
  whole = votes()
  (drawn, added, place, deviation) =
    each((2_500_000_000, 5_000_000_000, 0, 24_495.0), (5_000_000_000, 2_500_000_000, 1, 21_213.0))

  counts = List.filled_by(seeds, seed => {
    add_from(seed, whole, ladder_from(seed, whole, drawn), added)[place].counts[0]
  })

  expect has_deviation(counts, deviation)
}

test "a rung that's added from the seed of another added rung has the right spread" {
  whole = votes()
  counts = List.filled_by(seeds, seed => {
    second_seed = seed + 1_000_000_007
    two = add_from(second_seed, whole, ladder_from(seed, whole, 8_000_000_000), 5_000_000_000)
    add_from(second_seed, whole, two, 2_500_000_000)[2].counts[0]
  })

  expect has_deviation(counts, 21_213.0)
}

test "a seed repeats an added rung, and a generator that's carried on doesn't" {
  var rng = random.new(1)
  rungs = [tallies.from_counts([1_500_000_000, 1_000_000_000])]
  first = votes().add_rung(rungs, 5_000_000_000, edit rng)[0].counts
  expect add_from(1, votes(), rungs, 5_000_000_000)[0].counts == first
  expect votes().add_rung(rungs, 5_000_000_000, edit rng)[0].counts != first
}

// Where a run's generator starts. Runs that name the same seed get the same numbers.
type Start = carried_on | first_seed | second_seed

// What a run does to the saved ladder. Sizes are in a unit that the test chooses.
type Run = draw(List<Int>) | add(Int, Start) | drop(Int)

// Makes the runs in order. The first starts from the first seed, and `source` picks both seeds.
fn ladder_after(runs: [Run], whole: Tally<Int>, unit: Int, edit source: Rng) -> List<Tally<Int>> {
  (first_seed, second_seed) = (source.next(), source.next())
  var rng = random.new(first_seed), rungs = List<Tally<Int>>()
  for run in runs {
    match run {
      :draw(sizes) => rungs = whole.ladder(sizes.map(size => size * unit), edit rng)
      :drop(size) => rungs.retain(rung => rung.total != size * unit)
      :add(size, start) => {
        if start is :first_seed { rng = random.new(first_seed) }
        if start is :second_seed { rng = random.new(second_seed) }
        rungs = whole.add_rung(rungs, size * unit, edit rng)
      }
    }
  }

  rungs
}

// Tries the sizes 5, 3 and 1 in every order, with every start for each run after the first.
fn each_history() -> List<Run> {
  (a, b, c) = each((5, 3, 1), (5, 1, 3), (3, 5, 1), (3, 1, 5), (1, 5, 3), (1, 3, 5))
  [each(Run.draw([a]), Run.add(a, :first_seed)), :add(b, each(Start.all)), :add(c, each(Start.all))]
}

fn is_as_if_by_hand(runs: [Run]) -> Bool {
  whole = tallies.from_counts([3, 1, 3])
  follows(every_ladder(whole.counts, [5, 3, 1]), (edit source) => {
    ladder_after(runs, whole, 1, edit source).map(rung => rung.counts)
  })
}

// Whether the rung that's added last has the spread of a subsample of the original.
fn has_huge_spread(runs: [Run]) -> Bool {
  some(:add(size, _)) = runs.last() else panic("the last run adds a rung")
  (whole, unit) = (tallies.from_counts([2 << 40, 6 << 40]), 1 << 40)
  variance = F64(size * unit) * 0.25 * 0.75 * F64(8 - size) / 8.0
  follows_bell(size * unit / 4, variance, (edit source) => {
    rungs = ladder_after(runs, whole, unit, edit source)
    rungs[rungs.count(rung => rung.total > size * unit)].counts[0]
  })
}

test "a ladder is as likely as one that's picked by hand, however its runs were seeded" {
  set_time_limit(120s)
  expect is_as_if_by_hand(each_history())
}

test "a huge rung has the right spread, however its ladder's runs were seeded" {
  set_time_limit(120s)
  expect has_huge_spread(each_history())
}

test "a rung that's dropped can be added again from its seed, beside one that was drawn from it" {
  (again, beside, other) = each((5, 3, 1), (3, 5, 1), (3, 1, 5), (1, 3, 5))
  runs: List<Run> = [
    :draw([other]),
    :add(again, :first_seed),
    :add(beside, :first_seed),
    :drop(again),
    :add(again, :first_seed),
  ]

  expect is_as_if_by_hand(runs) and has_huge_spread(runs)
}

// The last run asks for the same size as an earlier one, between rungs of the same sizes.
test "two huge rungs can be dropped and added in turn, from one seed" {
  (a, b) = each((5, 3), (3, 5))
  expect has_huge_spread([
    :draw([a]),
    :add(b, :first_seed),
    :drop(a),
    :add(a, :first_seed),
    :drop(b),
    :add(b, :first_seed),
  ])
}
