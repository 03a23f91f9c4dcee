// Adds rungs to a ladder of ten, of a million categories with a billion units each. Each call has
// to take under 2 seconds. The rungs are made afresh, so they share no names with the original.

import random
import tallies { Tally }
import ./checks { insist }

const categories = 1_000_000
const time_limit = 2s

fn words(counts: [Int]) -> Tally<Text> {
  var named = Map<Text, Int>()
  for at, count in counts { named["word {at}"] = count }
  tallies.from_map(named)
}

fn main() {
  var rng = random.new(1)
  whole = words(List.filled(categories, 1_000_000_000))
  halvings = List.filled_by(10, rung => whole.total >> (rung + 1))
  rungs = whole.ladder(halvings, edit rng).map(rung => words(rung.counts))

  for (size, place) in [(1000, 10), (whole.total / 3, 1), (whole.total / 4 * 3, 0)] {
    start = Clock.monotonic()
    var longer = whole.add_rung(rungs, size, edit rng)
    spent = Clock.monotonic() - start

    insist("{spent} is quick enough", spent < time_limit)
    insist("the new rung has its size", longer.remove(place).counts.sum() == size)
    insist(
      "the rest are unchanged",
      longer.map(rung => rung.counts) == rungs.map(rung => rung.counts),
    )
    Console.print("{spent.ms()} ms")
  }
}
