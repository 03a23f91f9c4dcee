// Draws from small tables whose maps were once large, and reads the draws back.

import random
import tallies
import ./checks { insist, peak_memory }

const most_words = 2_000_000
const time_limit = 2s
const memory_limit = 300_000_000

// What was done to a map before it came to hold just its words.
type Past = removed | cleared | reserved

// Returns the words w0, w1 and so on, with a million each.
fn words(count: Int, past: Past) -> Map<Text, Int> {
  var counts = Map<Text, Int>()
  if past is :reserved {
    counts.reserve(most_words)
  } else {
    for at in 0..most_words { counts["w{at}"] = 1 }
  }

  if past is :cleared { counts.clear() }
  for at in reverse count..counts.size { counts.swap_remove("w{at}") }
  for at in 0..count { counts["w{at}"] = 1_000_000 }
  counts
}

fn read_many_polls() {
  common = tallies.from_map(words(8, :removed))
  var rng = random.new(1), sum = 0
  start = Clock.monotonic()
  for _ in 0..100_000 {
    sum += common.subsample(1000, edit rng).to_map()["w0"]
    insist("100,000 polls are read in {time_limit}", Clock.monotonic() - start < time_limit)
  }

  insist("the polls are those of a new map", sum == 12_510_508)
}

fn keep_polls(past: Past) {
  common = tallies.from_map(words(100, past))
  var rng = random.new(1), polls = List<Map<Text, Int>>()
  for _ in 0..200 {
    polls.push(common.subsample(1000, edit rng).to_map())
    if peak_memory() is some(peak) { insist("{peak} bytes are few enough", peak < memory_limit) }
  }

  insist("the polls are those of a new map", polls.sum(poll => poll["w0"]) == 2065)
}

fn main() {
  read_many_polls()
  for past in Past.all { keep_polls(past) }
}
