// A program that takes a study of species counts from its tables to a split.

import random
import tallies { Study, Tally }

fn species(counts: [(Text, Int)]) -> Tally<Text> { tallies.from_map(Map.of_pairs(counts)) }

fn show(title: Str, study: Study<Text>) {
  Console.print("{title}: {study.categories().join(", ")}")
  for sample in study.sample_names() {
    counts = study.non_empty(sample) else panic("the study has its own samples")
    Console.print("  {sample}: {counts.map(((name, count)) => "{count} {name}").join(", ")}")
  }
}

fn main() {
  study = tallies.from_tables([
    ("pond", species([("newt", 5000), ("heron", 0), ("frog", 3000)])),
    ("ditch", species([("vole", 20), ("newt", 10)])),
    ("marsh", species([("frog", 4000), ("snipe", 6000)])),
  ])

  show("As counted", study)

  var rng = random.new(2027)
  (even, shallow) = study.even_depth(1000, :drop, edit rng)
  Console.print("Too shallow: {shallow.join(", ")}")

  parts = even.without_empty_categories().split_by_weights([4.0, 1.0], edit rng)
  show("Training", parts[0])
  show("Held out", parts[1])
  Console.print("Held out in all: {parts[1].pooled().counts}")
}
