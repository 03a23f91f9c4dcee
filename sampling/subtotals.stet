// Picks a fixed number of units from a list of counts, by descending a tree of subtotals.
//
// The root is all of the categories, and a node's children are its two halves. One hypergeometric
// draw says how many of a node's picks fall in each half, so n categories take at most n - 1 draws,
// and a half that gets no picks takes none.
//
// A table keeps the subtotals of its upper levels, so that a small sample needn't read every count.
// They're a list of the units in each node's left half: the root's, then all of those in its left
// half, and then as many in its right. Below them are the blocks of blocks.stet.

part proofs/subtotals

import random { Rng }
import ./blocks
import ./count_lists { are_counts, fits_in, is_difference }
import ./quick { draws_made }

const counts_per_cache_line = 8

// Returns the subtotals that a table with these counts keeps.
pub fn of(counts: [Int]) -> List<Int> {
  proved require are_counts(counts)
  claim are_for(result, counts)

  var subtotals = List.filled(nodes_over(counts.size), 0)
  _ = add_up(counts, edit subtotals)
  subtotals
}

// Returns how many nodes there are above the blocks, which are all on one level.
fn nodes_over(categories: Size) -> Size {
  claim result == node_count(categories) and result <= max(categories - 2, 0)
  decreases categories

  if categories <= blocks.capacity { 0 } else { 2 * nodes_over(categories - categories / 2) + 1 }
}

// Fills in the subtotals, and returns the total.
fn add_up(counts: [Int], edit subtotals: [Int]) -> Int {
  proved require are_counts(counts), is_deep_enough(subtotals.size, counts.size)
  claim result == counts.sum() and add_up_to(subtotals, counts)
  decreases subtotals.size

  if subtotals.is_empty() {
    var total = 0
    for at, count in counts {
      // Our own proofs pass without this, but a user's claim against panics needs it.
      invariant total == counts[..at].sum()

      total += count
    }

    return total
  }

  (middle, fork) = (counts.size / 2, subtotals.size / 2 + 1)
  left = add_up(counts[..middle], edit subtotals[1..fork])
  right = add_up(counts[middle..], edit subtotals[fork..])
  subtotals[0] = left
  left + right
}

// Picks `size` of the `total` units, with every set of them equally likely. Returns how many each
// category gave, and their subtotals.
pub inline fn pick(
  counts: [Int],
  subtotals: [Int],
  total: Int,
  size: Int,
  edit rng: Rng,
) -> (List<Int>, List<Int>) {
  proved require are_counts(counts), are_for(subtotals, counts), 0 <= size <= total
  proved require total == counts.sum()
  claim result.0.sum() == size and fits_in(result.0, counts) and are_for(result.1, result.0)
  claim draws_made() <= 2 * counts.size

  var picked = List<Int>(), picked_subtotals = List.filled(subtotals.size, 0)
  picked.reserve_exact(counts.size)
  root = Node { start: 0, counts, subtotals, total }
  root.descend(size, edit picked, edit picked_subtotals, edit rng)
  spec shares = root.shares(picked)
  picked.grow_to(counts.size, 0)
  prove picked == shares
  (picked, picked_subtotals)
}

// `start` is the position of the node's first category in the whole table.
data Node { start: Size, counts: [Int], subtotals: [Int], total: Int }

// Shares `size` picks among the node's categories. `picked` only grows as far as the last block
// that gets any, and `picked_subtotals` starts as zeros.
fn Node.descend(
  self,
  size: Int,
  edit picked: List<Int>,
  edit picked_subtotals: [Int],
  edit rng: Rng,
) {
  proved require @can_give(size, picked), add_up_to(@subtotals, @counts)
  proved require is_deep_enough(@subtotals.size, @counts.size)
  proved require picked_subtotals.size == @subtotals.size, every n in picked_subtotals { n == 0 }
  claim @has_given(size, old picked, picked) and add_up_to(picked_subtotals, @shares(picked))
  claim draws_made() <= @subtotals.size + @counts.size
  decreases @subtotals.size

  if size == 0 { return }

  if @subtotals.is_empty() { return @pick_in_block(size, edit picked, edit rng) }

  (left, right, nodes) = (@subtotals[0], @total - @subtotals[0], @subtotals.size / 2)
  if size == 1 {
    is_left = quick.is_left(left, right, edit rng)
    picked_subtotals[0] = Int(is_left)
    first = if is_left { 1 } else { 1 + nodes }
    @half(is_left).descend(1, edit picked, edit picked_subtotals[first..first + nodes], edit rng)
    proof zeros_add_up(
      if is_left { picked_subtotals[1 + nodes..] } else { picked_subtotals[1..1 + nodes] },
      if is_left { @right_shares(picked) } else { @left_shares(picked) },
    )
    proof halves_join(self, picked)
  } else {
    on_left = quick.draw(left, right, size, edit rng)
    picked_subtotals[0] = on_left
    @half(true).descend(on_left, edit picked, edit picked_subtotals[1..1 + nodes], edit rng)
    spec left_shares = @left_shares(picked)
    @half(false).descend(size - on_left, edit picked, edit picked_subtotals[1 + nodes..], edit rng)
    prove @left_shares(picked) == left_shares
    proof halves_join(self, picked)
  }
}

// This has no branch, since the way that a lone unit goes can't be predicted.
inline fn Node.half(self, is_left: Bool) -> Node {
  (middle, nodes) = (@counts.size / 2, @subtotals.size / 2)
  (left, right) = (@subtotals[0], @total - @subtotals[0])
  from = if is_left { 0 } else { middle }
  to = if is_left { middle } else { @counts.size }
  first = if is_left { 1 } else { 1 + nodes }
  Node {
    start: @start + from,
    counts: @counts[from..to],
    subtotals: @subtotals[first..first + nodes],
    total: if is_left { left } else { right },
  }
}

inline fn Node.pick_in_block(self, size: Int, edit picked: List<Int>, edit rng: Rng) {
  proved require @can_give(size, picked), size >= 1, @counts.size <= blocks.capacity
  claim @has_given(size, old picked, picked)

  // A small sample's blocks are far apart, so the zeros between them are written while the counts
  // are on their way from memory.
  for at in 0..=blocks.capacity by counts_per_cache_line { @counts.prefetch(at) }
  picked.grow_to(@start + @counts.size, 0)

  if size == 1 {
    picked[@start + blocks.pick_one(@counts, edit rng)] = 1
  } else {
    blocks.pick(@counts, size, edit picked[@start..], edit rng)
  }

  prove @shares(picked) == picked[@start..]
}

// Takes a part's units out of a table.
pub fn remove(edit counts: [Int], edit subtotals: [Int], part: [Int], part_subtotals: [Int]) {
  proved require are_for(subtotals, counts), are_for(part_subtotals, part), fits_in(part, counts)
  claim is_difference(counts, old counts, part) and counts.sum() == old counts.sum() - part.sum()
  claim are_for(subtotals, counts)

  spec (whole, whole_subtotals) = (counts, subtotals)
  proof subtotals_are_not_negative(subtotals, counts)
  proof subtotals_are_not_negative(part_subtotals, part)
  subtract(edit counts, part)
  subtract(edit subtotals, part_subtotals)
  proof differences_add_up(subtotals, counts, whole_subtotals, whole, part_subtotals, part)
}

simd fn subtract(edit whole: [Int], part: [Int]) {
  require whole.size == part.size
  proved require every at, count in part { count >= 0 and whole[at] >= 0 }
  claim is_difference(whole, old whole, part)

  for at, count in part { whole[at] -= count }
}

// Whether these are the subtotals that a table with these counts keeps.
pub spec fn are_for(subtotals: [Int], counts: [Int]) -> Bool {
  subtotals.size == node_count(counts.size) and add_up_to(subtotals, counts)
}

spec fn node_count(categories: Int) -> Int {
  claim 0 <= result <= max(categories - 2, 0)
  claim every width in 0..=categories { is_deep_enough(result, width) }

  if categories <= blocks.capacity { 0 } else { 2 * node_count(categories - categories / 2) + 1 }
}

// Whether this many nodes fill their levels, and leave no block too wide.
spec fn is_deep_enough(nodes: Int, categories: Int) -> Bool {
  decreases nodes

  if nodes <= 0 { return categories <= blocks.capacity }
  nodes % 2 == 1
    and is_deep_enough(nodes / 2, categories / 2)
    and is_deep_enough(nodes / 2, categories - categories / 2)
}

// Whether each subtotal is the units in its node's left half.
spec fn add_up_to(subtotals: [Int], counts: [Int]) -> Bool {
  decreases subtotals.size

  if subtotals.size == 0 { return true }

  (middle, fork) = (counts.size / 2, subtotals.size / 2 + 1)
  subtotals[0] == counts[..middle].sum()
    and add_up_to(subtotals[1..fork], counts[..middle])
    and add_up_to(subtotals[fork..], counts[middle..])
}
