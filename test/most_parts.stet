// Splits a table evenly into the most parts that are allowed.

import random
import tallies
import ./checks { insist }

fn main() {
  var rng = random.new(1)
  parts = tallies.from_counts([5, 3]).split_evenly(10_000_000, edit rng)
  insist("there are that many parts", parts.size == 10_000_000)
  insist("the first 8 have a unit each", parts[..8].all(part => part.counts.sum() == 1))
  insist("the rest are empty", parts[8..].all(part => part.counts == [0, 0]))
}
