// A verdict that's wrong for a sliver of tries would be too rare for random draws to find, so each
// count is checked against its exact chance, at the worst level of every band.

import ../tests/support/inputs { Amount }
import ./quick { largest_mean }
import ./urns { Urn, least }

fn shape_of(urn: Urn) -> Shape {
  Shape.of(F64(urn.left), F64(urn.right), F64(urn.size), F64(urn.left + urn.right - urn.size))
}

// Returns the counts for which some verdict is wrong.
fn misjudged(left: Int, right: Int, size: Int) -> List<Int> {
  urn = Urn { left, right, size }
  shape = shape_of(urn)
  urn.heights().filter_map(((count, height)) => {
    if is_judged_well(shape, F64(count), height.sqrt()) { none } else { some(count) }
  })
}

// Whether every band agrees that the count is kept at the levels up to `highest`, and no others.
fn is_judged_well(shape: Shape, count: F64, highest: F64) -> Bool {
  steepest = ((count - shape.mean).abs() + 0.5) / rejection.hat_width(shape.variance)
  band_count.all_below(band => {
    bits = u64(band) << (64 - band_bits)
    (top, bottom) = (1.0 - F64(band) / F64(band_count), 1.0 - F64(band + 1) / F64(band_count))
    if top > highest and shape.surely_keeps(count, bits) { return false }
    if max(bottom, 1.2e-16) > highest { return true }

    farthest = u64(((0.5 - steepest * min(top, highest)) * 1.8446744073709552e19).to_int_clamped())
    not (shape.surely_discards(count, bits)
      or is_hopeless(bits, farthest)
      or is_hopeless(bits, ~farthest))
  })
}

test "the verdicts hold for small groups" {
  left = each(least, 31, 50, 200)
  right = each(least, 26, 77, 1000)
  for size in [least, (left + right) / 2, left + right - least] {
    expect misjudged(left, right, size) == []
  }
}

// These are the most skewed draws, which are nearly Poisson's.
test "the verdicts hold for a small share of a rare side" {
  thousandths = each(1, 100, 499, 501, 999, 1001, 1500, 2001, 3999, 9500, 30_000, 400_000)
  (rare, common, size) = (1_000_000, 1_000_000_000_000_000, thousandths * 1_000_000)
  expect misjudged(rare, common, size) == [] and misjudged(common, size, rare) == []
}

// Here the long tail comes closest to the tries that are taken to be hopeless.
test "the verdicts hold as a rare side's mean rises from 1 to 2,000" {
  var size = 1_000_000_000
  while size <= 2_000_000_000_000 {
    expect misjudged(1_000_000, 1_000_000_000_000_000, size) == []
    size += size / 50
  }
}

test "the verdicts hold for generated draws" (a: Amount, b: Amount, c: Amount) {
  left = least + a.up_to(1_000_000)
  right = least + b.up_to(Int.max_value() - left - least)
  expect misjudged(left, right, least + c.up_to(left + right - 2 * least)) == []
}

test "the verdicts hold up to the largest mean" (a: Amount, b: Amount, c: Amount) {
  for urn in urns.generated(a, b, c) { expect misjudged(urn.left, urn.right, urn.size) == [] }
}

// In a wide peak, hardly any count is close enough to a band's edge to show a limit that's wrong.
// So this puts an edge at each count's own level, and returns the counts that get a verdict there.
fn past_the_limits(urn: Urn) -> List<Int> {
  shape = shape_of(urn)
  urn.heights().filter_map(((count, height)) => {
    edge = Edge.at(height.sqrt())
    has_verdict = shape.keeps_at(F64(count), edge) or shape.discards_at(F64(count), edge)
    if has_verdict { some(count) } else { none }
  })
}

test "the limits hold at every level, up to the largest mean" (a: Amount, b: Amount, c: Amount) {
  for urn in urns.generated(a, b, c) { expect past_the_limits(urn) == [] }
}

// Each share is from a half down to 1 in 30,000, so these run from no skew to Poisson's.
test "the limits hold for each skew, at each magnitude of mean" {
  (per_left, per_pick) = (each(2, 3, 10, 30_000), each(2, 7, 30_000))
  var mean = largest_mean.to_int_clamped() - 1
  while mean >= least {
    (left, total) = (mean * per_pick + 1, mean * per_pick * per_left)
    expect past_the_limits(Urn { left, right: total - left, size: mean * per_left }) == []
    mean = mean * 2 / 3
  }
}

test "the limits hold for every draw from up to 120 units" {
  for total in 2 * least..=120 {
    for left in least..=total - least {
      for size in least..=total - least {
        expect past_the_limits(Urn { left, right: total - left, size }) == []
      }
    }
  }
}

// The limits are tightest where the mode is about to move, so the mean rises in small steps.
test "the limits hold for narrow peaks among many units" {
  (left, total) = (each(least, 40, 100, 1000, 1_000_000), 1_000_000_000_000)
  for hundredths in 1..=min(50 * left, 4000) {
    size = total / left * hundredths / 100
    expect past_the_limits(Urn { left, right: total - left, size }) == []
  }
}

test "what's left over in a wide peak is what Stirling's series says" (
  a: Amount,
  b: Amount,
  c: Amount,
) {
  for urn in urns.generated(a, b, c).filter(urn => urn.variance() >= 1000.0) {
    (total, skew) = (F64(urn.left + urn.right), shape_of(urn).skew)
    x = F64(urn.left) * F64(urn.right) / (total * total)
    y = F64(urn.size) * (total - F64(urn.size)) / (total * total)
    m = urn.distance(urn.mode())
    for (count, height) in urn.heights() {
      (distance, depth) = (urn.distance(count), -2.0 * height.ln())
      leftover = distance * (distance + skew * (1.0 - depth / 3.0)) - urn.variance() * depth
      series = m * (m + skew)
        + depth * ((1.0 - 2.0 * x) * (1.0 - 2.0 * y) / 2.0 - skew * skew / 3.0 - x * y)
        + depth * depth * (skew * skew / 9.0 - (1.0 - 3.0 * x) * (1.0 - 3.0 * y) / 6.0)

      // These allow for the series' next term, and for eight roundings in each step to `height`.
      next_term = (1.0 + depth).pow(2.5) / (20.0 * urn.variance().sqrt())
      rounding = 8.0 * F64.epsilon() * (distance.abs() + 1.0) * urn.variance()
      expect (leftover - series).abs() <= next_term + rounding
    }
  }
}
