// An added rung has to be fair whichever seed each run of a user's script starts from.

import random
import tallies { Tally }

const seeds = 100_000

fn votes() -> Tally<Int> { tallies.from_counts([6_000_000_000, 4_000_000_000]) }

// Each of these is a run of a script, which starts from its seed.
fn ladder_from(seed: Int, whole: Tally<Int>, size: Int) -> List<Tally<Int>> {
  var rng = random.new(seed)
  whole.ladder([size], edit rng)
}

fn add_from(seed: Int, whole: Tally<Int>, rungs: [Tally<Int>], size: Int) -> List<Tally<Int>> {
  var rng = random.new(seed)
  whole.add_rung(rungs, size, edit rng)
}

fn mean(counts: [Int]) -> F64 { F64(counts.sum()) / F64(counts.size) }

fn has_deviation(counts: [Int], deviation: F64) -> Bool {
  center = mean(counts)
  variance = counts.sum(count => (F64(count) - center).powi(2)) / F64(counts.size)
  (variance.sqrt() / deviation - 1.0).abs() <= 0.02
}

test "a small rung that's added from its ladder's seed has the right mean" {
  whole = tallies.from_counts([5, 0, 3, 2])
  counts = List.filled_by(seeds, seed => {
    add_from(seed, whole, ladder_from(seed, whole, 6), 3)[1].counts[0]
  })

  expect (mean(counts) - 1.5).abs() <= 0.02
}

test "a huge rung that's added from its ladder's seed has the right spread" {
  whole = votes()
  (drawn, added, place, deviation) =
    each((2_500_000_000, 5_000_000_000, 0, 24_495.0), (5_000_000_000, 2_500_000_000, 1, 21_213.0))

  counts = List.filled_by(seeds, seed => {
    add_from(seed, whole, ladder_from(seed, whole, drawn), added)[place].counts[0]
  })

  expect has_deviation(counts, deviation)
}

test "a rung that's added from the seed of another added rung has the right spread" {
  whole = votes()
  counts = List.filled_by(seeds, seed => {
    second_seed = seed + 1_000_000_007
    two = add_from(second_seed, whole, ladder_from(seed, whole, 8_000_000_000), 5_000_000_000)
    add_from(second_seed, whole, two, 2_500_000_000)[2].counts[0]
  })

  expect has_deviation(counts, 21_213.0)
}

test "a seed repeats an added rung, and a generator that's carried on doesn't" {
  var rng = random.new(1)
  rungs = [tallies.from_counts([1_500_000_000, 1_000_000_000])]
  first = votes().add_rung(rungs, 5_000_000_000, edit rng)[0].counts
  expect add_from(1, votes(), rungs, 5_000_000_000)[0].counts == first
  expect votes().add_rung(rungs, 5_000_000_000, edit rng)[0].counts != first
}
