// Lists the chances of the counts near the mode, which settle nearly every try in a narrow peak.

// How many counts are listed on each side of the mode.
const reach = 8

// A step is never taken to fall by more than this, since smaller floats could underflow, which is
// slow.
const steepest_fall: F32 = 2e-5

// A listed height is off by less than this, which allows for `steepest_fall` and for rounding.
const error = 1e-4

// Each height is a count's chance divided by the mode's, from the lowest count to the highest.
pub type Heights { mode: Int, heights: [F32; 2 * reach + 1] }

pub inline fn Heights.of(left: Int, right: Int, size: Int) -> Heights {
  proved require left >= 0, right >= 0, 0 <= size <= left + right <= Int.max_value()

  rough_mode = (F64(left) + 1.0) / (F64(left + right) + 2.0) * (F64(size) + 1.0)
  mode = min(max(rough_mode.to_int_clamped(), size - right), min(left, size))
  (picked_left, picked_right) = (F32(mode), F32(size - mode))
  (unpicked_left, unpicked_right) = (F32(left - mode), F32(right - (size - mode)))
  below = falling(picked_left, unpicked_right, picked_right, unpicked_left)
  above = falling(picked_right, unpicked_left, picked_left, unpicked_right)

  var heights = [F32(1); 2 * reach + 1]
  for k in 0..reach { heights[k] = below[reach - 1 - k] }
  for k in 0..reach { heights[reach + 1 + k] = above[k] }
  Heights { mode, heights }
}

// Returns the height after each step that moves a unit from both of the first two groups to the
// others.
inline fn falling(from: F32, also_from: F32, to: F32, also_to: F32) -> [F32; reach] {
  var steps = [F32(0); reach]
  for k in 0..reach {
    ratio = (from - F32(k)) * (also_from - F32(k)) / ((to + F32(k + 1)) * (also_to + F32(k + 1)))
    steps[k] = if ratio > steepest_fall { ratio } else { steepest_fall }
  }

  times_earlier(times_earlier(times_earlier(steps, 1), 2), 4)
}

// Multiplies each item by the one that's `gap` before it. Three of these give running products.
inline fn times_earlier(row: [F32; reach], gap: Int) -> [F32; reach] {
  var products = [F32(1); reach]
  for k in 0..reach {
    products[k] = if k >= gap { row[k - gap] } else { 1.0 }
  }

  for k in 0..reach { products[k] *= row[k] }
  products
}

pub inline fn Heights.surely_keeps(self, count: Int, level: F64) -> Bool {
  offset = count.saturating_sub(@mode)
  -reach <= offset <= reach and F32(level * level + error) < @heights[reach + offset]
}

// Past the end of the list, heights are lower than its last.
pub inline fn Heights.surely_discards(self, count: Int, level: F64) -> Bool {
  F32(level * level - error) > @heights[reach + count.saturating_sub(@mode).clamp(-reach, reach)]
}
