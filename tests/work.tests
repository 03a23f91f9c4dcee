// Tests don't see real time, so work is measured by how many random numbers a call uses.
// test/time.stet goes by the clock.

import random
import tallies
import ../sampling/binomial
import ../sampling/quick
import ./support/inputs { Amount, Shift }

const categories = 1000

// Whether a generator that was seeded with 1 has given at most this many numbers.
fn has_given_at_most(edit rng: random.Rng, limit: Int) -> Bool {
  var replay = random.new(1)
  upcoming = rng.next()
  for _ in 0..=limit {
    if replay.next() == upcoming { return true }
  }

  false
}

test "the work for each category doesn't grow with its count" {
  var rng = random.new(1)
  count = each(1000, 1_000_000, 1_000_000_000, Int.max_value() / categories)
  whole = tallies.from_counts(List.filled(categories, count))
  _ = whole.subsample(whole.total / 2, edit rng)
  _ = whole.thin(0.3, edit rng)
  _ = whole.ladder([whole.total / 3], edit rng)
  _ = whole.split_evenly(2, edit rng)
  _ = whole.split_by_weights([1.0, 2.0], edit rng)

  // A draw takes 1.37 tries on average, and a try takes two numbers.
  expect has_given_at_most(edit rng, 5 * categories * 3)
}

test "uneven counts take at most 24 numbers each" (shift: Shift, amount: Amount, seed: u64) {
  var source = random.new(seed), rng = random.new(1)
  whole = tallies.from_counts(List.filled_by(categories, _ => {
    Int(source.next() >> source.between(shift, 63)) / categories
  }))

  size = amount.up_to(whole.total)
  _ = whole.subsample(each(size, whole.total / 2, whole.total - size), edit rng)
  expect has_given_at_most(edit rng, categories * 24)
}

// The average is twice the hat's width over the sum of the heights. That's largest, at 4.2, for a
// peak that's nearly all on one count.
test "a hypergeometric draw of any shape averages under 5 tries" (a: Amount, b: Amount, c: Amount) {
  var rng = random.new(1)
  left = 25 + a.up_to(Int.max_value() - 50)
  right = 25 + b.up_to(Int.max_value() - left - 25)
  some_size = 25 + c.up_to(left + right - 50)
  size = each(some_size, (left + right) / 2, left + right - some_size)
  for _ in 0..1000 { _ = quick.draw(left, right, size, edit rng) }
  expect has_given_at_most(edit rng, 1000 * 5 * 2)
}

test "a binomial draw of any shape averages under 5 tries" (a: Amount, b: Amount) {
  var rng = random.new(1)
  chance = F64(b.up_to(Int.max_value())) / F64(Int.max_value())
  probability = each(chance, 1.0 - chance)
  for _ in 0..1000 {
    _ = binomial.draw(a.up_to(Int.max_value()), probability, edit rng)
  }

  expect has_given_at_most(edit rng, 1000 * 5 * 2)
}

test "a small subsample only draws along the paths to its units" {
  var rng = random.new(1)
  _ = tallies.from_counts(List.filled(categories, 1_000_000_000)).subsample(3, edit rng)
  expect has_given_at_most(edit rng, 3 * categories.bit_width())
}
