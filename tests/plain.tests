// The plain way to make each draw. Tuned code has to give the same counts from the same generator,
// and leave it in the same state, so that a user's seed goes on drawing what it always has.

import random { Rng }
import ../sampling/hypergeometric

pub fn subsample(counts: [Int], size: Int, edit rng: Rng) -> List<Int> {
  if size == 0 { return List.filled(counts.size, 0) }
  if counts.size == 1 { return [size] }

  left = counts[..counts.size / 2]
  right = counts[counts.size / 2..]
  on_left = hypergeometric.draw(left.sum(), right.sum(), size, edit rng)
  subsample(left, on_left, edit rng) + subsample(right, size - on_left, edit rng)
}

pub fn ladder(counts: [Int], sizes: [Int], edit rng: Rng) -> List<List<Int>> {
  var rungs = List<List<Int>>(), above = copy counts
  for size in sizes {
    above = subsample(above, size, edit rng)
    rungs.push(above)
  }

  rungs
}

pub fn split(counts: [Int], sizes: [Int], edit rng: Rng) -> List<List<Int>> {
  var parts = List<List<Int>>(), rest = copy counts
  for size in sizes {
    part = subsample(rest, size, edit rng)
    for at, count in part { rest[at] -= count }
    parts.push(part)
  }

  parts
}
