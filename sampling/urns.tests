// Hypergeometric draws of every shape, and their exact chances, worked out a step at a time.

import ../tests/support/inputs { Amount }
import ./hypergeometric { few_units }
import ./quick { largest_mean }

// Rejection is used when every group has at least this many units.
pub const least = few_units + 1

// A draw of `size` units from those on two sides.
pub data Urn { left: Int, right: Int, size: Int }

// Returns draws that quick.stet takes shortcuts for: one of any size, the largest, and one between.
pub fn generated(a: Amount, b: Amount, c: Amount) -> List<Urn> {
  left = least + a.up_to(Int.max_value() - 2 * least)
  right = least + b.up_to(Int.max_value() - left - least)
  total = i128(left + right)
  largest = Int(min(total - least, total * largest_mean.to_int_clamped() / left))
  sizes = [least + c.up_to(largest - least), max(largest / 2, least), largest]
  sizes.map(size => Urn { left, right, size })
}

pub fn Urn.mode(self) -> Int {
  Int((i128(@size) + 1) * (i128(@left) + 1) / (i128(@left) + @right + 2))
}

// Returns the count less the mean, which is subtracted before anything is rounded.
pub fn Urn.distance(self, count: Int) -> F64 {
  total = i128(@left) + @right
  F64(total * count - i128(@left) * @size) / F64(total)
}

pub fn Urn.variance(self) -> F64 {
  total = F64(@left + @right)
  shares = (F64(@left) / total) * (F64(@right) / total)
  F64(@size) * shares * F64(@left + @right - @size) / (total - 1.0)
}

// Returns about five counts from each standard deviation, each with its chance divided by the
// mode's. It walks out from the mode until no level is low enough to keep a count.
pub fn Urn.heights(self) -> List<(Int, F64)> {
  mode = @mode()
  stride = (@variance().sqrt() / 5.0).to_int_clamped(low: 1)

  var heights = List<(Int, F64)>()
  for step in [-1, 1] {
    var count = mode, height = 1.0
    while height >= 1e-33 {
      if (count - mode) % stride == 0 { heights.push((count, height)) }

      (picked_right, unpicked_left) = (@size - count, @left - count)
      unpicked_right = @right - picked_right

      // Each 1 is added before rounding. Past 2^53 a float would drop it, and that error builds up.
      height *= if step == 1 {
        F64(picked_right) * F64(unpicked_left) / (F64(count + 1) * F64(unpicked_right + 1))
      } else {
        F64(count) * F64(unpicked_right) / (F64(picked_right + 1) * F64(unpicked_left + 1))
      }

      count += step
    }
  }

  heights
}
