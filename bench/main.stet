// Times each call on tables of a million categories, from millions of units to nearly 2^63.

import random
import tallies

const categories = 1_000_000

fn time<E>(name: Str, work: fn() -> Int fails E) fails E {
  start = Clock.monotonic()
  answer = work()
  Console.print(
    "  {name.pad_end(20)}{"{(Clock.monotonic() - start).ms()}".pad_start(6)} ms  ({answer})"
  )
}

fn main() {
  var rng = random.new(1)
  for commonest in [1_000_000, 1_000_000_000, 1_000_000_000_000, 600_000_000_000_000_000] {
    // The counts fall with their rank, as those of words do.
    counts = List.filled_by(categories, rank => commonest / (rank + 1))
    whole = tallies.from_counts(counts)
    total = whole.total
    Console.print("{total.with_commas()} units")
    time("make the table", () => tallies.from_counts(counts).total)
    time("subsample half", () => whole.subsample(total / 2, edit rng).counts[0])
    time("subsample 1,000", () => whole.subsample(1000, edit rng).counts[0])
    time("thin to 10%", () => whole.thin(0.1, edit rng).counts[0])
    time("split in 5", () => whole.split_evenly(5, edit rng)[0].counts[0])
    time("split 8:1:1", () => whole.split_by_weights([8.0, 1.0, 1.0], edit rng)[0].counts[0])
    time(
      "ladder of 3",
      () => whole.ladder([total / 10, total / 100, total / 1000], edit rng)[2].counts[0],
    )
  }
}
