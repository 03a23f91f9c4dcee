// Takes 5,000 samples, each with 500 of 200,000 categories, from their tables to a split. It has to
// take under 10 seconds and 1 GB, with the input.

import random { Rng }
import tallies { Study, Tally }
import ./checks { insist, peak_memory }

const samples = 5000
const categories = 200_000
const held = 500
const depth = 10_000
const time_limit = 10s
const memory_limit = 1_000_000_000

// Returns a table of about 100,000 units.
fn site(edit rng: Rng) -> Tally<Text> {
  var counts = Map<Text, Int>()
  while counts.size < held {
    counts["species {rng.below(categories)}"] = rng.between(1, 400)
  }

  tallies.from_map(counts)
}

fn units_in(study: Study<Text>, sample: Str) -> Int {
  (study.non_empty(sample) else panic("no sample is dropped")).sum(((_, count)) => count)
}

fn main() {
  var rng = random.new(1)
  start = Clock.monotonic()
  tables = List.filled_by(samples, at => ("site {at}", site(edit rng)))
  study = tallies.from_tables(tables)
  (even, shallow) = study.even_depth(depth, :refuse, edit rng)
  parts = even.without_empty_categories().split_by_weights([4.0, 1.0], edit rng)
  for (name, _) in tables {
    insist("the parts add back to the depth", parts.sum(part => units_in(part, name)) == depth)
  }

  spent = Clock.monotonic() - start
  insist("no sample is shallow", shallow.is_empty())
  insist("the study has every unit", study.total == tables.sum(((_, tally)) => tally.total))
  insist("{spent} is quick enough", spent < time_limit)
  Console.print("{spent.ms()} ms")
  if peak_memory() is some(peak) {
    insist("{peak} bytes are few enough", peak < memory_limit)
    Console.print("{peak / 1_000_000} MB")
  }
}
