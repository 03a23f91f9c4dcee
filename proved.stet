// The package's rules as a user sees them: from the map that goes in to the counts that `get` finds
// by name. This file is only here for its proofs, and the package's users can't import it.

import random { Rng }
import ./tallies { Tally }

pub fn look_up(counts: Map<Text, Int>, word: Text) -> Int? {
  claim if succeeds { result == counts.get(word) }

  tallies.from_map(counts).get(word)
}

pub proof fn a_draw_never_has_more_of_a_word(part: Tally<Text>, whole: Tally<Text>, word: Text) {
  require part.is_within(whole)
  claim if whole.get(word) is some(held) {
    part.get(word) is some(taken) and 0 <= taken <= held
  } else {
    part.get(word) is none
  }
}

// Generic code is proved for the types that it's called with, so this calls each draw with Text.
pub fn draw_words(
  words: Tally<Text>,
  number: Int,
  sizes: [Int],
  chance: F64,
  weights: [F64],
  edit rng: Rng,
) {
  _ = words.subsample(number, edit rng)
  _ = words.thin(chance, edit rng)
  _ = words.ladder(sizes, edit rng)
  _ = words.split(sizes, edit rng)
  _ = words.split_evenly(number, edit rng)
  _ = words.split_by_weights(weights, edit rng)
}
