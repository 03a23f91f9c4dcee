// Checks by the clock that no call slows down as its table's counts grow, whatever their pattern.
//
// Each call is compared with itself on small, equal counts, so the machine's speed doesn't matter.

import random { Rng }
import tallies { Tally }

// The slowest case takes about 7 times as long as the small one. Work that grew with even the
// square root of the counts would take thousands of times as long.
const largest_slowdown = 40

// A busy machine can only add time, so the best of several runs counts.
const runs = 10

const categories_per_run = 4000

type Call =
  | subsample
  | nearly_all
  | ladder
  | add_rung
  | split
  | split_evenly
  | thin
  | split_by_weights

type Pattern = equal | falling | one_giant | alternating | mostly_empty | every_magnitude

data TooSlow { call: Call, pattern: Pattern, categories: Int, largest: Int, limit: Duration }

fn table_of(pattern: Pattern, categories: Int, largest: Int) -> Tally<Int> {
  tallies.from_counts(List.filled_by(categories, at => match pattern {
    :equal => largest
    :falling => largest / (at + 1)
    :one_giant => if at == 0 { largest } else { 1 }
    :alternating => if at % 2 == 0 { 30 } else { largest }
    :mostly_empty => if at % 10 == 0 { largest } else { 0 }
    :every_magnitude => largest >> (at * 11 % largest.bit_width())
  }))
}

fn draw(call: Call, whole: Tally<Int>, edit rng: Rng) -> List<Tally<Int>> {
  total = whole.total
  match call {
    :subsample => [whole.subsample(total / 2, edit rng)]
    :nearly_all => [whole.subsample(total - total / 1000, edit rng)]
    :ladder => whole.ladder([total / 3, total / 1000, total / 1_000_000_000], edit rng)
    :add_rung => whole.add_rung(whole.ladder([total / 10], edit rng), total / 2, edit rng)
    :split => whole.split([total / 10, total - total / 10], edit rng)
    :split_evenly => whole.split_evenly(3, edit rng)
    :thin => [whole.thin(0.3, edit rng)]
    :split_by_weights => whole.split_by_weights([1.0, 1e-6, 2.0], edit rng)
  }
}

fn time(call: Call, whole: Tally<Int>) -> Duration {
  var rng = random.new(1)
  start = Clock.monotonic()
  for _ in 0..categories_per_run / whole.counts.size {
    // Using the answer keeps the draw from being optimized away.
    if draw(call, whole, edit rng)[0].counts[0] < 0 { panic("no count is negative") }
  }

  Clock.monotonic() - start
}

fn check(call: Call, categories: Int) {
  small = table_of(:equal, categories, 1000)
  var usual = time(call, small)
  for _ in 1..runs { usual = min(usual, time(call, small)) }

  limit = usual * largest_slowdown
  var largest = 1000
  while largest < Int.max_value() / categories {
    largest = min(largest.saturating_mul(30), Int.max_value() / categories)
    for pattern in Pattern.all {
      whole = table_of(pattern, categories, largest)
      if runs.all_below(_ => time(call, whole) > limit) {
        fail TooSlow { call, pattern, categories, largest, limit }
      }
    }
  }
}

fn main() {
  for call in Call.all {
    for categories in [2, 1000] { check(call, categories) }
  }
}
