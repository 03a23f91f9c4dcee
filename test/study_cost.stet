// Runs every call on studies that hold the largest total that's allowed. Each job takes about a
// second, and would take many minutes if its work grew with samples times categories, or with
// units.

import random { Rng }
import tallies { Study }
import ./checks { insist }

const time_limit = 20s

fn counts_in(study: Study<Int>, sample: Str) -> List<(Int, Int)> {
  study.non_empty(sample) else panic("no sample is dropped")
}

fn units_in(study: Study<Int>) -> Int {
  study.sample_names().sum(sample => counts_in(study, sample).sum(((_, count)) => count))
}

// 300,000 samples, which each have three categories of their own.
fn many_samples(edit rng: Rng) {
  count = Int.max_value() / 900_000
  study = tallies.from_tables(List.filled_by(300_000, at => {
    first = if at == 0 { count + Int.max_value() % 900_000 } else { count }
    counts = Map.of_pairs([(3 * at, first), (3 * at + 1, count), (3 * at + 2, count)])
    ("site {at}", tallies.from_map(counts))
  }))

  (even, _) = study.even_depth(count, :drop, edit rng)
  insist("the depths are even", units_in(even) == 300_000 * count)
  insist("a subsample has its size", units_in(study.subsample(1 << 62, edit rng)) == 1 << 62)

  few = study.thin(1e-16, edit rng).without_empty_categories()
  insist("a thinning keeps few categories", 0 < few.categories().size <= few.total)

  parts = study.split_by_weights([4.0, 0.0, 1.0], edit rng)
  insist("the parts add back", parts.sum(units_in) == Int.max_value())
  insist("the pooled table has every unit", study.pooled().counts.sum() == Int.max_value())
}

// A drawn sample costs only as much as what it still holds, and not what it was drawn from.
fn one_wide_sample(edit rng: Rng) {
  wide = tallies.from_counts(List.filled(1_000_000, Int.max_value() / 1_000_000))
  study = tallies.from_tables([("wide", wide)])
  few = [
    study.even_depth(3, :refuse, edit rng).0,
    study.subsample(3, edit rng),
    study.split_by_weights([1.0, 1e-18], edit rng)[1],
  ]

  for drawn in few {
    for _ in 0..200_000 {
      insist("a small draw is read quickly", units_in(drawn) == drawn.total)
      insist("and is drawn from quickly", drawn.thin(0.5, edit rng).total <= drawn.total)
    }
  }
}

fn main() {
  var rng = random.new(1)
  start = Clock.monotonic()
  many_samples(edit rng)
  one_wide_sample(edit rng)
  spent = Clock.monotonic() - start
  insist("{spent} is quick enough", spent < time_limit)
}
