// Tests don't see real time, so work is measured by how many random numbers a call uses.

import random
import tallies

const categories = 1000

// Whether a generator that was seeded with 1 has given at most this many numbers.
fn has_given_at_most(edit rng: random.Rng, limit: Int) -> Bool {
  var replay = random.new(1)
  upcoming = rng.next()
  for _ in 0..=limit {
    if replay.next() == upcoming { return true }
  }

  false
}

test "the work for each category doesn't grow with its count" {
  var rng = random.new(1)
  count = each(1000, 1_000_000, 1_000_000_000, Int.max_value() / categories)
  whole = tallies.from_counts(List.filled(categories, count))
  _ = whole.subsample(whole.total / 2, edit rng)
  _ = whole.thin(0.3, edit rng)
  _ = whole.ladder([whole.total / 3], edit rng)
  _ = whole.split_evenly(2, edit rng)
  _ = whole.split_by_weights([1.0, 2.0], edit rng)

  // A draw takes 1.37 tries on average, and a try takes two numbers.
  expect has_given_at_most(edit rng, 5 * categories * 3)
}

test "a small subsample only draws along the paths to its units" {
  var rng = random.new(1)
  _ = tallies.from_counts(List.filled(categories, 1_000_000_000)).subsample(3, edit rng)
  expect has_given_at_most(edit rng, 3 * categories.bit_width())
}
