// Why a block's picks fit in its categories, once every node that needs a draw has had one.

part of blocks

spec fn runs_through(before: [Int], counts: [Int]) -> Bool {
  before.size > counts.size
    and before[0] == 0
    and before[counts.size] == counts.sum()
    and rises(before, counts.size)
    and every at in 0..counts.size { before[at + 1] - before[at] == counts[at] }
}

spec fn rises(before: [Int], end: Int) -> Bool {
  every later in 0..=end {
    every earlier in 0..later { before[earlier] <= before[later] }
  }
}

spec data Block { layout: Layout, before: List<Int> }

spec fn Block.width(self) -> Int { @before.size - 1 }

spec fn Block.is_sound(self) -> Bool {
  0 <= @width() <= capacity and @layout.is_sound(@width()) and rises(@before, @width())
}

spec fn Block.units(self, start: Int, end: Int) -> Int {
  if 0 <= start < @before.size and 0 <= end < @before.size {
    @before[end] - @before[start]
  } else {
    0
  }
}

// Whether `first` is the first category from `start` up to `end` that holds any units.
spec fn Block.is_first_held(self, first: Int, start: Int, end: Int) -> Bool {
  start <= first < end and @units(start, first) == 0 and @units(first, first + 1) > 0
}

// A node is live if it has units on both sides.
spec fn Block.is_live(self, at: Int) -> Bool {
  if at < 0 or at >= @layout.nodes.size { return false }

  node = @layout.nodes[at]
  @units(node.start, node.middle) > 0 and @units(node.middle, node.end) > 0
}

spec fn Block.live_nodes(self) -> [Bool] {
  claim result.size == 64 and every at in 0..64 { result[at] == @is_live(at) }

  range_list(0, 64).map(at => @is_live(at))
}

spec fn Block.without_subtree(self, undrawn: [Bool], top: Int) -> [Bool] {
  require undrawn.size == 64, 0 <= top < @layout.nodes.size
  claim result.size == 64 and every at in 0..64 {
    result[at] == (undrawn[at] and at != top and not has_bit(@layout.nodes[top].descendants, at))
  }

  range_list(0, 64)
    .map(at => undrawn[at] and at != top and not has_bit(@layout.nodes[top].descendants, at))
}

// The invariant of both loops over a block's nodes.
spec fn Block.is_on_track(self, undrawn: [Bool], picked: [Int]) -> Bool {
  undrawn.size == 64
    and picked.size == @width()
    and @is_possible(picked)
    and @goes_top_down(undrawn)
    and @waits_at_first(undrawn, picked)
    and @respects_drawn(undrawn, picked)
}

// Picks only wait in a category that holds units, and fit in the rest of the block.
spec fn Block.is_possible(self, picked: [Int]) -> Bool {
  every c in 0..picked.size {
    picked[c] == 0 or (0 < picked[c] <= @units(c, @width()) and @units(c, c + 1) > 0)
  }
}

// An undrawn node is live, and its live descendants are undrawn too.
spec fn Block.goes_top_down(self, undrawn: [Bool]) -> Bool {
  (every at in 0..64 {
    if undrawn[at] { @is_live(at) }
  })
    and every at in 0..@layout.nodes.size {
      every later in at + 1..@layout.nodes.size {
        if undrawn[at] and @layout.nodes[later].start < @layout.nodes[at].end and @is_live(later) {
          undrawn[later]
        }
      }
    }
}

// An undrawn node has no picks after its first units.
spec fn Block.waits_at_first(self, undrawn: [Bool], picked: [Int]) -> Bool {
  every at, node in @layout.nodes {
    every c in Int(node.start)..Int(node.end) {
      if undrawn[at] and @units(node.start, c) > 0 { picked[c] == 0 }
    }
  }
}

// The picks in a drawn node's left half fit in that half.
spec fn Block.respects_drawn(self, undrawn: [Bool], picked: [Int]) -> Bool {
  every at, node in @layout.nodes {
    every c in Int(node.start)..Int(node.middle) {
      if not undrawn[at] and @units(node.middle, node.end) > 0 {
        picked[c] <= @units(c, node.middle)
      }
    }
  }
}

spec fn is_next(undrawn: [Bool], at: Int) -> Bool {
  0 <= at < undrawn.size and undrawn[at] and every earlier in 0..at { not undrawn[earlier] }
}

spec fn is_shared(
  node: Node,
  before: [Int],
  earlier: [Int],
  picked: [Int],
  first: Int,
  second: Int,
) -> Bool {
  picked.size == earlier.size
    and 0 <= picked[first] <= min(earlier[first], before[node.middle] - before[node.start])
    and 0 <= picked[second] <= before[node.end] - before[node.middle]
    and every c in 0..picked.size { c == first or c == second or picked[c] == earlier[c] }
}

proof fn starts_on_track(block: Block, picked: [Int], first: Int) {
  require block.is_sound(),
    picked.size == block.width(),
    block.is_first_held(first, 0, block.width())
  require 0 <= picked[first] <= block.units(0, block.width())
  require every c in 0..picked.size { c == first or picked[c] == 0 }
  claim block.is_on_track(block.live_nodes(), picked)
}

// A category's picks fit before `end`, once the nodes that part it from all later ones are drawn.
proof fn picks_fit_before(block: Block, undrawn: [Bool], picked: [Int], category: Int, end: Int) {
  require block.is_sound(), block.is_on_track(undrawn, picked), 0 <= category < end <= block.width()
  require every at, node in block.layout.nodes {
    if node.start <= category < node.middle and end < node.end { not undrawn[at] }
  }

  claim picked[category] <= block.units(category, end)
  decreases block.width() - end

  if end == block.width() { return }
  if block.units(end, end + 1) == 0 {
    picks_fit_before(block, undrawn, picked, category, end + 1)
  } else {
    (left_of, right_of) = (block.layout.left_of[category], block.layout.right_of[end])
    bits_combine(left_of, right_of)
    prove layouts.overlap(left_of, right_of)
    at = masks.first_set_bit(left_of & right_of)
    prove has_bit(left_of, at) and has_bit(right_of, at)
    prove at < block.layout.nodes.size
    node = block.layout.nodes[at]
    prove node.start <= category < node.middle <= end < node.end
  }
}

proof fn next_node_has_room(
  block: Block,
  undrawn: [Bool],
  picked: [Int],
  at: Int,
  first: Int,
  second: Int,
) {
  require block.is_sound(), block.is_on_track(undrawn, picked), is_next(undrawn, at)
  require block.is_first_held(first, block.layout.nodes[at].start, block.layout.nodes[at].middle)
  require block.is_first_held(second, block.layout.nodes[at].middle, block.layout.nodes[at].end)
  claim picked[second] == 0 and 0 <= picked[first] <= block.units(first, block.layout.nodes[at].end)

  picks_fit_before(block, undrawn, picked, first, block.layout.nodes[at].end)
}

proof fn sharing_stays_on_track(
  block: Block,
  undrawn: [Bool],
  earlier: [Int],
  picked: [Int],
  at: Int,
  first: Int,
  second: Int,
) {
  require block.is_sound(), block.is_on_track(undrawn, earlier), is_next(undrawn, at)
  require block.is_first_held(first, block.layout.nodes[at].start, block.layout.nodes[at].middle)
  require block.is_first_held(second, block.layout.nodes[at].middle, block.layout.nodes[at].end)
  require is_shared(block.layout.nodes[at], block.before, earlier, picked, first, second)
  claim block.is_on_track(undrawn.with_item_at(at, false), picked)
}

proof fn skipping_stays_on_track(
  block: Block,
  undrawn: [Bool],
  picked: [Int],
  at: Int,
  first: Int,
) {
  require block.is_sound(), block.is_on_track(undrawn, picked), is_next(undrawn, at)
  require block.is_first_held(first, block.layout.nodes[at].start, block.layout.nodes[at].middle)
  require picked[first] == 0
  claim block.is_on_track(block.without_subtree(undrawn, at), picked)
}

proof fn ends_within_counts(block: Block, undrawn: [Bool], picked: [Int]) {
  require block.is_sound(),
    block.is_on_track(undrawn, picked),
    every at in 0..64 { not undrawn[at] }
  claim every c in 0..picked.size { 0 <= picked[c] <= block.units(c, c + 1) } by {
    picks_fit_before(block, undrawn, picked, c, c + 1)
  }
}

// Whether the masks are right about the categories up to `end`.
spec fn Block.has_scanned(self, end: Int, held: u64, has_left: u64, has_right: u64) -> Bool {
  @marks_held(end, held) and every at in 0..64 {
    if at < @layout.nodes.size {
      node = @layout.nodes[at]
      has_bit(has_left, at) == (@units(node.start, min(Int(node.middle), end)) > 0)
        and has_bit(has_right, at) == (@units(node.middle, min(Int(node.end), end)) > 0)
    } else {
      not has_bit(has_left, at)
    }
  }
}

spec fn Block.marks_held(self, end: Int, held: u64) -> Bool {
  every c in 0..64 { has_bit(held, c) == (c < end and @units(c, c + 1) > 0) }
}

proof fn first_held(block: Block, held: u64, start: Int, end: Int) {
  require block.is_sound(), block.marks_held(block.width(), held)
  require 0 <= start < end <= block.width(), block.units(start, end) > 0
  claim block.is_first_held(start + masks.first_set_bit(held >> start), start, end)
  decreases end - start

  first_bit_from(held, start)
  if block.units(start, start + 1) == 0 { first_held(block, held, start + 1, end) }
}

proof fn first_bit_from(mask: u64, start: Int) {
  require 0 <= start < 64
  claim if has_bit(mask, start) { masks.first_set_bit(mask >> start) == 0 } by bits
  claim if not has_bit(mask, start)
      and start < 63
      and masks.first_set_bit(mask >> (start + 1)) < 64 {
    masks.first_set_bit(mask >> start) == masks.first_set_bit(mask >> (start + 1)) + 1
  } by bits
}

proof fn bits_combine(a: u64, b: u64) {
  claim every k in 0..64 { has_bit(a & b, k) == (has_bit(a, k) and has_bit(b, k)) } by bits
  claim every k in 0..64 { has_bit(a | b, k) == (has_bit(a, k) or has_bit(b, k)) } by bits
  claim every k in 0..64 { has_bit(a & ~b, k) == (has_bit(a, k) and not has_bit(b, k)) } by bits
}
