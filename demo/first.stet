// The smallest program that uses the package. It draws a billion of a corpus's words.

import random
import tallies

fn main() {
  var counts = Map<Text, Int>()
  counts["the"] = 6_000_000_000
  counts["otter"] = 10_000_000
  corpus = tallies.from_map(counts)

  // A fixed seed repeats the draws. For new ones, use Random.bytes(8).load_le64(0).
  var rng = random.new(2027)
  sample = corpus.subsample(1_000_000_000, edit rng)
  for word, count in sample.to_map() { Console.print("{word}: {count}") }
}
