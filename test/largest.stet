// Runs every draw on a million categories that hold the largest total that's allowed.

import random
import tallies
import ../tests/support/rules { adds_back, is_contained }
import ./checks { insist }

const categories = 1_000_000

fn main() {
  var rng = random.new(1)
  var counts = List.filled_by(categories, rank => 600_000_000_000_000_000 / (rank + 1))
  counts[0] += Int.max_value() - counts.sum()
  whole = tallies.from_counts(counts)
  half = whole.total / 2

  sample = whole.subsample(half, edit rng)
  insist("a subsample has its size", sample.counts.sum() == half)
  insist("a subsample fits", is_contained(sample, whole))
  insist("a thinning fits", is_contained(whole.thin(0.999, edit rng), whole))

  rungs = whole.ladder([half, 5_000_000_000, 1000], edit rng)
  insist("rungs are nested", is_contained(rungs[1], rungs[0]) and is_contained(rungs[2], rungs[1]))

  longer = whole.add_rung(rungs, half + half / 2, edit rng)
  insist("an added rung has its size", longer[0].counts.sum() == half + half / 2)
  insist(
    "an added rung is nested",
    is_contained(longer[0], whole) and is_contained(rungs[0], longer[0]),
  )

  insist("exact parts add back", adds_back(whole.split([half, 1, half], edit rng), whole))
  insist("even parts add back", adds_back(whole.split_evenly(3, edit rng), whole))
  insist("weighted parts add back", adds_back(whole.split_by_weights([8.0, 2.0], edit rng), whole))
}
