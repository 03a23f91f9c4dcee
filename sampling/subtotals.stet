// Picks a fixed number of units from a list of counts, by descending a tree of subtotals.
//
// The root is all of the categories, and a node's children are its two halves. One hypergeometric
// draw says how many of a node's picks fall in each half, so n categories take at most n - 1 draws,
// and a half that gets no picks takes none.
//
// A table keeps the subtotals of its upper levels, so that a small sample needn't read every count.
// They're a list of the units in each node's left half: the root's, then all of those in its left
// half, and then as many in its right. Below them are the blocks of blocks.stet.

import random { Rng }
import ./blocks
import ./quick

// Returns the subtotals that a table with these counts keeps.
pub fn of(counts: [Int]) -> List<Int> {
  var widest = counts.size, nodes = 0
  while widest > blocks.capacity {
    widest -= widest / 2
    nodes = 2 * nodes + 1
  }

  var subtotals = List.filled(nodes, 0)
  _ = add_up(counts, edit subtotals)
  subtotals
}

// Fills in the subtotals, and returns the total.
fn add_up(counts: [Int], edit subtotals: [Int]) -> Int {
  decreases subtotals.size

  if subtotals.is_empty() { return counts.sum() }

  (middle, fork) = (counts.size / 2, subtotals.size / 2 + 1)
  left = add_up(counts[..middle], edit subtotals[1..fork])
  right = add_up(counts[middle..], edit subtotals[fork..])
  subtotals[0] = left
  left + right
}

// Picks `size` of the `total` units, with every set of them equally likely. Writes how many each
// category gave to `picked`, and their subtotals to `picked_subtotals`. Both start as zeros.
pub fn pick(
  counts: [Int],
  subtotals: [Int],
  total: Int,
  size: Int,
  edit picked: [Int],
  edit picked_subtotals: [Int],
  edit rng: Rng,
) {
  decreases subtotals.size

  if size == 0 { return }
  if subtotals.is_empty() { return blocks.pick(counts, size, edit picked, edit rng) }

  (middle, fork) = (counts.size / 2, subtotals.size / 2 + 1)
  left = subtotals[0]
  on_left = quick.draw(left, total - left, size, edit rng)
  pick(
    counts[..middle],
    subtotals[1..fork],
    left,
    on_left,
    edit picked[..middle],
    edit picked_subtotals[1..fork],
    edit rng,
  )
  pick(
    counts[middle..],
    subtotals[fork..],
    total - left,
    size - on_left,
    edit picked[middle..],
    edit picked_subtotals[fork..],
    edit rng,
  )
  picked_subtotals[0] = on_left
}

// Takes a part's counts, or its subtotals, from those of the whole.
pub simd fn subtract(edit whole: [Int], part: [Int]) {
  require whole.size == part.size

  for at, count in part { whole[at] -= count }
}

// Whether `part` has a count for each of `whole`'s, from 0 up to that one.
pub spec fn fits_in(part: [Int], whole: [Int]) -> Bool {
  part.size == whole.size and every at in 0..whole.size { 0 <= part[at] <= whole[at] }
}
