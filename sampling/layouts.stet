// The shape of the tree over a block of each width. A set of a block's nodes is a bit mask.

part proofs/layouts

pub const widest = 64

pub type Position = u8 where it <= widest

// The left half is the categories from `start` up to `middle`, and the right half goes on to `end`.
pub data Node { start: Position, middle: Position, end: Position, descendants: u64 }

pub data Layout {
  // These are in the order that they're drawn.
  nodes: List<Node>,
  // For each category, the nodes that have it in their left half, and in their right.
  left_of: List<u64>,
  right_of: List<u64>,
}

const by_width: List<Layout> = List.filled_by(widest + 1, width => Layout.of(u8(width)))

pub inline fn of_width(width: Int) -> read Layout {
  require 0 <= width <= widest
  claim result.is_sound(width) by { every_layout_is_sound(width) }

  by_width[width]
}

fn Layout.of(width: Position) -> Layout {
  var layout = Layout {
    nodes: [],
    left_of: List.filled(width, u64(0)),
    right_of: List.filled(width, u64(0)),
  }

  _ = layout.add_nodes(0, width)
  layout
}

// Adds the nodes over these categories, and returns the set of them.
fn Layout.add_nodes(edit self, start: Position, end: Position) -> u64 {
  claim @nodes.size >= old @nodes.size
  decreases Int(end) - start

  if Int(end) - start <= 1 { return 0 }

  (at, middle) = (@nodes.size, (start + end) / 2)
  if at >= 64 or end > min(@left_of.size, @right_of.size) { panic("the block fits in its layout") }

  bit = u64(1) << at
  for edit nodes in @left_of[start..middle] { nodes |= bit }
  for edit nodes in @right_of[middle..end] { nodes |= bit }
  @nodes.push(Node { start, middle, end, descendants: 0 })
  descendants = @add_nodes(start, middle) | @add_nodes(middle, end)
  @nodes[at].descendants = descendants
  bit | descendants
}

// All that the proofs of blocks.stet rely on.
pub spec fn Layout.is_sound(self, width: Int) -> Bool {
  @nodes.size <= 64
    and @nodes.size < max(width, 1)
    and @left_of.size == width
    and @right_of.size == width
    and (every node in @nodes { node.start < node.middle < node.end <= width })
    and @is_in_order()
    and @knows_its_halves()
    and @separates_every_pair()
}

// Whether each later node is a descendant that's inside one half, or else is past the node's end.
spec fn Layout.is_in_order(self) -> Bool {
  every at, node in @nodes {
    every other_at, other in @nodes {
      if has_bit(node.descendants, other_at) {
        other_at > at and node.has_in_a_half(other)
      } else {
        other_at <= at or node.end <= other.start
      }
    }
  }
}

fn Node.has_in_a_half(self, other: Node) -> Bool {
  (@start <= other.start and other.end <= @middle) or (@middle <= other.start and other.end <= @end)
}

spec fn Layout.knows_its_halves(self) -> Bool {
  (every category, nodes in @left_of {
    every at in 0..64 {
      has_bit(nodes, at) == (at < @nodes.size and @nodes[at].start <= category < @nodes[at].middle)
    }
  })
    and every category, nodes in @right_of {
      every at in 0..64 {
        has_bit(nodes, at) == (at < @nodes.size and @nodes[at].middle <= category < @nodes[at].end)
      }
    }
}

// Whether any two categories are in the two halves of some node.
spec fn Layout.separates_every_pair(self) -> Bool {
  every earlier, on_left in @left_of {
    every later, on_right in @right_of { later <= earlier or overlap(on_left, on_right) }
  }
}

pub fn overlap(nodes: u64, others: u64) -> Bool { (nodes & others) != 0 }
