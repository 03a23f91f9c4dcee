// A program that uses the package. It draws from the counts of a corpus of nine billion words.

import random
import tallies { Tally }

fn print_row(label: Str, cells: [Text]) {
  Console.print(label.pad_end(14) + cells.map(cell => cell.pad_start(15)).join(""))
}

fn print_tally(label: Str, tally: Tally<Text>) {
  print_row(label, (tally.counts + [tally.total]).map(count => count.with_commas()))
}

fn main() {
  var counts = Map<Text, Int>()
  counts["the"] = 6_000_000_000
  counts["of"] = 2_990_000_000
  counts["otter"] = 9_999_600
  counts["zyzzyva"] = 400
  corpus = tallies.from_map(counts)

  // A fixed seed repeats the draws. For new ones, use Random.bytes(8).load_le64(0).
  var rng = random.new(2027)

  print_row("", corpus.categories() + ["(total)"])
  print_tally("corpus", corpus)
  print_tally("subsample", corpus.subsample(1_000_000_000, edit rng))
  print_tally("thinned to 1%", corpus.thin(0.01, edit rng))

  Console.print("\nThe parts of a split add back to the corpus.")
  parts = corpus.split([8_000_000_000, 1_000_000_000], edit rng)
  print_tally("training", parts[0])
  print_tally("held out", parts[1])

  Console.print("\nEach rung of a ladder is drawn from the one above it.")
  var rungs = corpus.ladder([2_000_000_000, 100_000_000, 1_000_000, 1000], edit rng)
  for at, rung in rungs { print_tally("rung {at + 1}", rung) }

  Console.print("\nA rung that's added later fits between its neighbors, which don't change.")
  rungs = corpus.add_rung(rungs, 10_000_000, edit rng)
  for at, rung in rungs { print_tally("rung {at + 1}", rung) }
}
