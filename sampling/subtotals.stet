// Picks a fixed number of units from a list of counts, by descending a tree of subtotals.
//
// The root is all of the categories, and a node's children are its two halves. One hypergeometric
// draw says how many of a node's picks fall in each half, so n categories take at most n - 1 draws,
// and a half that gets no picks takes none.
//
// A table keeps the subtotals of its upper levels, so that a small sample needn't read every count.
// They're a list of the units in each node's left half: the root's, then all of those in its left
// half, and then as many in its right. Below them are the blocks of blocks.stet.

import random { Rng }
import ./blocks
import ./quick

const counts_per_cache_line = 8

// Returns the subtotals that a table with these counts keeps.
pub fn of(counts: [Int]) -> List<Int> {
  var widest = counts.size, nodes = 0
  while widest > blocks.capacity {
    widest -= widest / 2
    nodes = 2 * nodes + 1
  }

  var subtotals = List.filled(nodes, 0)
  _ = add_up(counts, edit subtotals)
  subtotals
}

// Fills in the subtotals, and returns the total.
fn add_up(counts: [Int], edit subtotals: [Int]) -> Int {
  decreases subtotals.size

  if subtotals.is_empty() { return counts.sum() }

  (middle, fork) = (counts.size / 2, subtotals.size / 2 + 1)
  left = add_up(counts[..middle], edit subtotals[1..fork])
  right = add_up(counts[middle..], edit subtotals[fork..])
  subtotals[0] = left
  left + right
}

// Picks `size` of the `total` units, with every set of them equally likely. Returns how many each
// category gave, and their subtotals.
pub inline fn pick(
  counts: [Int],
  subtotals: [Int],
  total: Int,
  size: Int,
  edit rng: Rng,
) -> (List<Int>, List<Int>) {
  var picked = List<Int>(), picked_subtotals = List.filled(subtotals.size, 0)
  picked.reserve_exact(counts.size)
  root = Node { start: 0, counts, subtotals, total }
  root.descend(size, edit picked, edit picked_subtotals, edit rng)
  picked.grow_to(counts.size, 0)
  (picked, picked_subtotals)
}

// `start` is the position of the node's first category in the whole table.
data Node { start: Int, counts: [Int], subtotals: [Int], total: Int }

// Shares `size` picks among the node's categories. `picked` only grows as far as the last block
// that gets any, and `picked_subtotals` starts as zeros.
fn Node.descend(
  self,
  size: Int,
  edit picked: List<Int>,
  edit picked_subtotals: [Int],
  edit rng: Rng,
) {
  decreases @subtotals.size

  if size == 0 { return }
  if @subtotals.is_empty() { return @pick_in_block(size, edit picked, edit rng) }

  (left, right, nodes) = (@subtotals[0], @total - @subtotals[0], @subtotals.size / 2)
  if size == 1 {
    is_left = quick.is_left(left, right, edit rng)
    picked_subtotals[0] = Int(is_left)
    first = if is_left { 1 } else { 1 + nodes }
    @half(is_left).descend(1, edit picked, edit picked_subtotals[first..first + nodes], edit rng)
  } else {
    on_left = quick.draw(left, right, size, edit rng)
    picked_subtotals[0] = on_left
    @half(true).descend(on_left, edit picked, edit picked_subtotals[1..1 + nodes], edit rng)
    @half(false).descend(size - on_left, edit picked, edit picked_subtotals[1 + nodes..], edit rng)
  }
}

// This has no branch, since the way that a lone unit goes can't be predicted.
inline fn Node.half(self, is_left: Bool) -> Node {
  (middle, nodes) = (@counts.size / 2, @subtotals.size / 2)
  (left, right) = (@subtotals[0], @total - @subtotals[0])
  from = if is_left { 0 } else { middle }
  to = if is_left { middle } else { @counts.size }
  first = if is_left { 1 } else { 1 + nodes }
  Node {
    start: @start + from,
    counts: @counts[from..to],
    subtotals: @subtotals[first..first + nodes],
    total: if is_left { left } else { right },
  }
}

inline fn Node.pick_in_block(self, size: Int, edit picked: List<Int>, edit rng: Rng) {
  // A small sample's blocks are far apart, so the zeros between them are written while the counts
  // are on their way from memory.
  for at in 0..=blocks.capacity by counts_per_cache_line { @counts.prefetch(at) }
  picked.grow_to(@start + @counts.size, 0)

  if size == 1 {
    picked[@start + blocks.pick_one(@counts, edit rng)] = 1
  } else {
    blocks.pick(@counts, size, edit picked[@start..], edit rng)
  }
}

// Takes a part's counts, or its subtotals, from those of the whole.
pub simd fn subtract(edit whole: [Int], part: [Int]) {
  require whole.size == part.size

  for at, count in part { whole[at] -= count }
}

// Whether `part` has a count for each of `whole`'s, from 0 up to that one.
pub spec fn fits_in(part: [Int], whole: [Int]) -> Bool {
  part.size == whole.size and every at in 0..whole.size { 0 <= part[at] <= whole[at] }
}
