// Descends the lowest levels of the tree of subtotals, where nearly all of its nodes are.
//
// A block is a node with few enough categories that its subtotals are quicker to add up than to
// keep. Its shape depends only on its width, so its nodes are read from a table, in one loop. Sets
// of its nodes or its categories are bit masks, which pass over the empty ones without a branch.

part proofs/blocks

import masks
import random { Rng }
import ./count_lists { are_counts, fits_in }
import ./layouts { Layout, Node }
import ./quick { draws_made }

pub const capacity = layouts.widest

// The units that come before each of a block's categories, and before its end.
type RunningTotals = [Int; capacity + 1]

// Picks `size` units, and writes how many each category gave to `picked`, which starts as zeros.
pub simd fn pick(counts: [Int], size: Int, edit picked: [Int], edit rng: Rng) {
  require 1 <= counts.size <= capacity, picked.size == counts.size
  proved require are_counts(counts), 1 <= size <= counts.sum(), every n in picked { n == 0 }
  claim picked.sum() == size and fits_in(picked, counts)
  claim draws_made() < counts.size

  var before: RunningTotals = [0; capacity + 1], total = 0, has_gaps = false
  for at, count in counts {
    invariant total == counts[..at].sum() and runs_through(before, counts[..at])

    total += count
    before[at + 1] = total
    has_gaps |= count == 0
  }

  layout = layouts.of_width(counts.size)
  if has_gaps or size < counts.size {
    return pick_sparsely(layout, counts, before, size, edit picked, edit rng)
  }

  picked[0] = size
  spec block = Block { layout, before: before[..counts.size + 1] }
  spec var undrawn = block.live_nodes()
  proof starts_on_track(block, picked, 0)
  for at, node in layout.nodes {
    invariant block.is_on_track(undrawn, picked) and picked.sum() == size
    invariant every k in 0..64 { undrawn[k] == (at <= k < layout.nodes.size) }
    invariant draws_made() <= at

    spec earlier = picked
    proof next_node_has_room(block, undrawn, picked, at, node.start, node.middle)
    share(node, before, node.start, node.middle, edit picked, edit rng)
    proof sharing_stays_on_track(block, undrawn, earlier, picked, at, node.start, node.middle)
    spec undrawn = undrawn.with_item_at(at, false)
  }

  // Once every node is drawn, no category's picks can be waiting to move to another.
  proof ends_within_counts(block, undrawn, picked)
}

// Visits only the nodes that have picks to share, and units on both sides. The others would use no
// random numbers. A node's picks wait in the first of its categories that holds any units.
inline fn pick_sparsely(
  layout: Layout,
  counts: [Int],
  before: RunningTotals,
  size: Int,
  edit picked: [Int],
  edit rng: Rng,
) {
  require counts.size <= capacity, picked.size == counts.size
  proved require layout.is_sound(counts.size), runs_through(before, counts)
  proved require 1 <= size <= counts.sum(), every n in picked { n == 0 }
  claim picked.sum() == size and fits_in(picked, counts)
  claim draws_made() < counts.size

  spec block = Block { layout, before: before[..counts.size + 1] }
  (left_of, right_of) = (layout.left_of[..counts.size], layout.right_of[..counts.size])
  var held: u64 = 0, has_left: u64 = 0, has_right: u64 = 0
  for at, count in counts {
    invariant block.has_scanned(at, held, has_left, has_right)

    if_held = if count != 0 { u64.max_value() } else { 0 }
    held |= (u64(1) << at) & if_held
    has_left |= left_of[at] & if_held
    has_right |= right_of[at] & if_held
  }

  proof first_held(block, held, 0, counts.size)
  picked[masks.first_set_bit(held)] = size
  var pending = has_left & has_right
  spec var undrawn = block.live_nodes()
  proof starts_on_track(block, picked, masks.first_set_bit(held))
  while pending != 0 {
    invariant block.is_on_track(undrawn, picked) and picked.sum() == size
    invariant every k in 0..64 { undrawn[k] == has_bit(pending, k) }
    invariant every k in 0..64 { not undrawn[k] or draws_made() <= k }

    at = masks.first_set_bit(pending)
    node = layout.nodes[at]
    pending = masks.clear_first_set_bit(pending)

    proof first_held(block, held, node.start, node.middle)
    proof first_held(block, held, node.middle, node.end)
    first = node.start + masks.first_set_bit(held >> node.start)
    if picked[first] == 0 {
      proof skipping_stays_on_track(block, undrawn, picked, at, first)
      pending &= ~node.descendants
      spec undrawn = block.without_subtree(undrawn, at)
    } else {
      second = node.middle + masks.first_set_bit(held >> node.middle)
      spec earlier = picked
      proof next_node_has_room(block, undrawn, picked, at, first, second)
      share(node, before, first, second, edit picked, edit rng)
      proof sharing_stays_on_track(block, undrawn, earlier, picked, at, first, second)
      spec undrawn = undrawn.with_item_at(at, false)
    }
  }
}

// Shares the picks that are waiting at `first` between the halves, and moves the right's to
// `second`.
inline fn share(
  node: Node,
  before: RunningTotals,
  first: Int,
  second: Int,
  edit picked: [Int],
  edit rng: Rng,
) {
  proved require 0 <= first < second < picked.size, picked[second] == 0
  proved require 0 <= before[node.start] <= before[node.middle] <= before[node.end]
  proved require 0 <= picked[first] <= before[node.end] - before[node.start]
  claim is_shared(node, before, old picked, picked, first, second)
    and picked.sum() == old picked.sum()
  claim draws_made() <= 1

  picks = picked[first]
  left = before[node.middle] - before[node.start]
  right = before[node.end] - before[node.middle]
  on_left = quick.draw(left, right, picks, edit rng)
  picked[first] = on_left
  picked[second] = picks - on_left
}

// Picks one unit, and returns its category's position.
pub simd fn pick_one(counts: [Int], edit rng: Rng) -> Int {
  require 1 <= counts.size <= capacity
  proved require are_counts(counts), counts.sum() >= 1
  claim 0 <= result < counts.size and counts[result] >= 1
  claim draws_made() < counts.size

  var before: RunningTotals = [0; capacity + 1], total = 0
  for at, count in counts {
    invariant total == counts[..at].sum() and runs_through(before, counts[..at])

    total += count
    before[at + 1] = total
  }

  var start = 0, end = counts.size
  while end - start > 1 {
    invariant draws_made() + end - start <= counts.size

    middle = (start + end) / 2
    is_left = quick.is_left(before[middle] - before[start], before[end] - before[middle], edit rng)
    start = if is_left { start } else { middle }
    end = if is_left { middle } else { end }
  }

  start
}
