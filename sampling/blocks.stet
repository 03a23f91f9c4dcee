// Descends the lowest levels of the tree of subtotals, where nearly all of its nodes are.
//
// A block is a node with few enough categories that its subtotals are quicker to add up than to
// keep. Its shape depends only on its width, so its nodes are read from a table, in one loop.

import random { Rng }
import ./quick

pub const capacity = 64

type Position = u8 where it <= capacity

// The left half is the categories from `start` up to `middle`, and the right half goes on to `end`.
data Node { start: Position, middle: Position, end: Position }

// The nodes of a block of each width, in the order that they're drawn.
const shapes: List<List<Node>> = List.filled_by(capacity + 1, width => nodes_between(0, u8(width)))

fn nodes_between(start: Position, end: Position) -> List<Node> {
  decreases Int(end) - start

  if Int(end) - start <= 1 { return [] }

  middle = (start + end) / 2
  [Node { start, middle, end }] + nodes_between(start, middle) + nodes_between(middle, end)
}

// Picks `size` units, and writes how many each category gave to `picked`, which starts as zeros.
pub simd fn pick(counts: [Int], size: Int, edit picked: [Int], edit rng: Rng) {
  require 1 <= counts.size <= capacity, picked.size == counts.size

  var before = [0; capacity + 1], total = 0
  for at, count in counts {
    total += count
    before[at + 1] = total
  }

  // A node's picks wait in its first category, until its draw moves some to its right half's.
  picked[0] = size
  for node in shapes[counts.size] {
    picks = picked[node.start]
    if picks == 0 { continue }

    left = before[node.middle] - before[node.start]
    right = before[node.end] - before[node.middle]
    on_left = quick.draw(left, right, picks, edit rng)
    picked[node.start] = on_left
    picked[node.middle] = picks - on_left
  }
}
