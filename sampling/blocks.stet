// Descends the lowest levels of the tree of subtotals, where nearly all of its nodes are.
//
// A block is a node with few enough categories that its subtotals are quicker to add up than to
// keep. Its shape depends only on its width, so its nodes are read from a table, in one loop. Sets
// of its nodes or its categories are bit masks, which pass over the empty ones without a branch.

import masks
import random { Rng }
import ./quick

pub const capacity = 64

type Position = u8 where it <= capacity

// The left half is the categories from `start` up to `middle`, and the right half goes on to `end`.
data Node { start: Position, middle: Position, end: Position, descendants: u64 }

data Layout {
  // These are in the order that they're drawn.
  nodes: List<Node>,
  // For each category, the nodes that have it in their left half, and in their right.
  left_of: List<u64>,
  right_of: List<u64>,
}

const layouts: List<Layout> = List.filled_by(capacity + 1, width => Layout.of(u8(width)))

fn Layout.of(width: Position) -> Layout {
  var layout = Layout {
    nodes: [],
    left_of: List.filled(width, u64(0)),
    right_of: List.filled(width, u64(0)),
  }

  _ = layout.add_nodes(0, width)
  layout
}

// Adds the nodes over these categories, and returns the set of them.
fn Layout.add_nodes(edit self, start: Position, end: Position) -> u64 {
  decreases Int(end) - start

  if Int(end) - start <= 1 { return 0 }

  (at, middle) = (@nodes.size, (start + end) / 2)
  bit = u64(1) << at
  for edit nodes in @left_of[start..middle] { nodes |= bit }
  for edit nodes in @right_of[middle..end] { nodes |= bit }
  @nodes.push(Node { start, middle, end, descendants: 0 })
  descendants = @add_nodes(start, middle) | @add_nodes(middle, end)
  @nodes[at].descendants = descendants
  bit | descendants
}

// The units that come before each of a block's categories, and before its end.
type RunningTotals = [Int; capacity + 1]

// Picks `size` units, and writes how many each category gave to `picked`, which starts as zeros.
pub simd fn pick(counts: [Int], size: Int, edit picked: [Int], edit rng: Rng) {
  require 1 <= counts.size <= capacity, picked.size == counts.size

  var before: RunningTotals = [0; capacity + 1], total = 0, has_gaps = false
  for at, count in counts {
    total += count
    before[at + 1] = total
    has_gaps |= count == 0
  }

  layout = layouts[counts.size]
  if has_gaps or size < counts.size {
    return layout.pick_sparsely(counts, before, size, edit picked, edit rng)
  }

  picked[0] = size
  for node in layout.nodes {
    node.share(before, node.start, node.middle, edit picked, edit rng)
  }
}

// Visits only the nodes that have picks to share, and units on both sides. The others would use no
// random numbers. A node's picks wait in the first of its categories that holds any units.
inline fn Layout.pick_sparsely(
  self,
  counts: [Int],
  before: RunningTotals,
  size: Int,
  edit picked: [Int],
  edit rng: Rng,
) {
  (left_of, right_of) = (@left_of[..counts.size], @right_of[..counts.size])
  var held: u64 = 0, has_left: u64 = 0, has_right: u64 = 0
  for at, count in counts {
    if_held = if count != 0 { u64.max_value() } else { 0 }
    held |= (u64(1) << at) & if_held
    has_left |= left_of[at] & if_held
    has_right |= right_of[at] & if_held
  }

  picked[masks.first_set_bit(held)] = size
  var pending = has_left & has_right
  while pending != 0 {
    node = @nodes[masks.first_set_bit(pending)]
    pending = masks.clear_first_set_bit(pending)

    first = node.start + masks.first_set_bit(held >> node.start)
    if picked[first] == 0 {
      pending &= ~node.descendants
    } else {
      second = node.middle + masks.first_set_bit(held >> node.middle)
      node.share(before, first, second, edit picked, edit rng)
    }
  }
}

// Shares the picks that are waiting at `first` between the halves, and moves the right's to
// `second`.
inline fn Node.share(
  self,
  before: RunningTotals,
  first: Int,
  second: Int,
  edit picked: [Int],
  edit rng: Rng,
) {
  picks = picked[first]
  left = before[@middle] - before[@start]
  right = before[@end] - before[@middle]
  on_left = quick.draw(left, right, picks, edit rng)
  picked[first] = on_left
  picked[second] = picks - on_left
}

// Picks one unit, and returns its category's position.
pub simd fn pick_one(counts: [Int], edit rng: Rng) -> Int {
  require 1 <= counts.size <= capacity

  var before: RunningTotals = [0; capacity + 1], total = 0
  for at, count in counts {
    total += count
    before[at + 1] = total
  }

  var start = 0, end = counts.size
  while end - start > 1 {
    middle = (start + end) / 2
    is_left = quick.is_left(before[middle] - before[start], before[end] - before[middle], edit rng)
    start = if is_left { start } else { middle }
    end = if is_left { middle } else { end }
  }

  start
}
