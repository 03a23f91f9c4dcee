// Nothing is proved about how the layouts are made. The build checks each of them instead.

part of layouts

const all_pass: Bool = check_all(by_width)

proof fn every_layout_is_sound(width: Int) {
  require 0 <= width <= widest
  claim by_width[width].is_sound(width)

  prove all_pass
}

fn check_all(layouts: [Layout]) -> Bool {
  claim if result {
    every width, layout in layouts { layout.is_sound(width) }
  }

  for width, layout in layouts {
    if not layout.check(width) { return false }
  }

  true
}

fn Layout.check(self, width: Int) -> Bool {
  claim if result { @is_sound(width) }

  @nodes.size <= 64
    and @nodes.size < max(width, 1)
    and @left_of.size == width
    and @right_of.size == width
    and @nodes.all(node => node.start < node.middle < node.end <= width)
    and @check_order()
    and @check_halves()
    and @check_pairs()
}

fn Layout.check_order(self) -> Bool {
  claim if result { @is_in_order() }

  for at, node in @nodes {
    for other_at, other in @nodes {
      is_placed = if has_node(node.descendants, other_at) {
        other_at > at and node.has_in_a_half(other)
      } else {
        other_at <= at or node.end <= other.start
      }

      if not is_placed { return false }
    }
  }

  true
}

fn Layout.check_halves(self) -> Bool {
  claim if result { @knows_its_halves() }

  for category, nodes in @left_of {
    for at in 0..64 {
      is_left = at < @nodes.size and @nodes[at].start <= category < @nodes[at].middle
      if has_node(nodes, at) != is_left { return false }
    }
  }

  for category, nodes in @right_of {
    for at in 0..64 {
      is_right = at < @nodes.size and @nodes[at].middle <= category < @nodes[at].end
      if has_node(nodes, at) != is_right { return false }
    }
  }

  true
}

fn Layout.check_pairs(self) -> Bool {
  claim if result { @separates_every_pair() }

  for earlier, on_left in @left_of {
    for later, on_right in @right_of {
      if later > earlier and not overlap(on_left, on_right) { return false }
    }
  }

  true
}

fn has_node(nodes: u64, at: Int) -> Bool {
  claim result == has_bit(nodes, at)

  0 <= at < 64 and ((nodes >> at) & 1) == 1
}
