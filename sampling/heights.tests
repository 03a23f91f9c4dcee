import ../tests/support/inputs { Amount }
import ./fairness { ln_choose, weights_from }
import ./quick { narrow_variance }
import ./urns { Urn, least }

// Whether the count isn't kept at a level just above its own, or discarded at one just below.
fn Heights.judges_well(self, count: Int, height: F64) -> Bool {
  not @surely_keeps(count, (height + 1e-9).sqrt()) and not @surely_discards(count, height.sqrt())
}

fn is_judged_well(left: Int, right: Int, size: Int) -> Bool {
  heights = Heights.of(left, right, size)
  exact = weights_from(max(0, size - right), min(left, size), count => {
    ln_choose(left, count) + ln_choose(right, size - count)
  })

  exact.all((count, height) => heights.judges_well(count, height))
}

test "the verdicts hold for generated draws" (a: Amount, b: Amount, c: Amount) {
  left = least + a.up_to(10_000_000_000 - least)
  right = least + b.up_to(Int.max_value() - left - least)
  size = least + c.up_to(min(left + right - 2 * least, 40))
  expect is_judged_well(left, right, size) and is_judged_well(right, left, size)
  expect is_judged_well(left, right, left + right - size)
}

test "the verdicts hold when every group is large" (a: Amount, b: Amount, c: Amount) {
  for urn in urns.generated(a, b, c).filter(urn => urn.variance() < narrow_variance) {
    heights = Heights.of(urn.left, urn.right, urn.size)
    for (count, height) in urn.heights() { expect heights.judges_well(count, height) }
  }
}

// Two counts nearly tie for the mode in each of these, so rounding may take the wrong one for it.
test "the verdicts hold near the largest mean" {
  (right, unpicked) = (99_999, each(99_999, 199_999))
  for total in 9_999_999_900..10_000_000_100 {
    urn = Urn { left: total - right, right, size: total - unpicked }
    heights = Heights.of(urn.left, urn.right, urn.size)
    for (count, height) in urn.heights() { expect heights.judges_well(count, height) }
  }
}

test "the verdicts hold where two counts tie for the mode" {
  right = each(1958, 1959, 1960)
  expect is_judged_well(39, right, 49) and is_judged_well(right, 39, 49)
}

test "a count is settled unless its level is very close" {
  heights = Heights.of(1_000_000, 1_999_000_000, 1000)  // 1 is half as likely as 0.
  expect heights.surely_keeps(1, 0.7) and heights.surely_discards(1, 0.71)
  expect heights.surely_discards(each(-1, 9, 1 << 60), 0.02)
}
