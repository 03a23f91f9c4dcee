import ../tests/support/inputs { Amount }
import ./fairness { follows, follows_bell, ln_choose, weights_from }
import ./outline { flaws, follows_series }
import ./urns { Urn }

const most = Int.max_value()

// Counts the samples that have each number of units on the left.
fn exact_weights(left: Int, right: Int, size: Int) -> Map<Int, F64> {
  weights_from(max(0, size - right), min(left, size), count => {
    ln_choose(left, count) + ln_choose(right, size - count)
  })
}

test "a draw is fair whichever group has few units" {
  (left, right, size) =
    each((40, 60, 7), (7, 93, 40), (93, 7, 40), (40, 60, 93), (most / 3, most / 2, 9))
  expect follows(exact_weights(left, right, size), (edit rng) => draw(left, right, size, edit rng))
}

test "a draw by rejection is fair" {
  (left, right, size) = each(
    (25, 25, 25),
    (30, 400, 380),
    (2000, 2100, 2048),
    (30, 5000, 40),
    (5000, 30, 40),
    (3_000_000_000, 7_000_000_000, 100),
    (most / 50, most - most / 50, 60),
    (most / 2, most - most / 2, most - 200),
  )

  expect follows(exact_weights(left, right, size), (edit rng) => draw(left, right, size, edit rng))
}

test "a draw of billions or more is fair" {
  total = each(30_000_000_000, 3_000_000_000_000_000, most)
  (left, size) = (total / 3, total / 4)
  variance = F64(total) * (1.0 / 3.0) * (2.0 / 3.0) * (1.0 / 4.0) * (3.0 / 4.0)
  expect follows_bell(total / 12, variance, (edit rng) => draw(left, total - left, size, edit rng))
}

// Among so many units, each of the few on the left is picked a third of the time, as if by itself.
test "a rare side gets its share of a huge sample" {
  left = each(3, 100)
  weights = weights_from(0, left, count => ln_choose(left, count) - F64(count) * 2.0.ln())
  expect follows(weights, (edit rng) => draw(left, most - left, most / 3, edit rng))
}

test "the hat and the bounds hold wherever rejection is used" (a: Amount, b: Amount, c: Amount) {
  least = few_units + 1
  left = least + a.up_to(most - 2 * least)
  right = least + b.up_to(most - left - least)
  size = least + c.up_to(left + right - 2 * least)
  for picks in [size, left + right - size, (left + right) / 2] {
    mode = likeliest(left, right, picks)
    expect flaws(mode.peak(), count => mode.ln_height(count)) == []
  }
}

test "a height is the ratio of two exact chances" {
  (left, right, size) = each((25, 25, 25), (1100, 2000, 300), (most / 50, most - most / 50, 200))
  mode = likeliest(left, right, size)
  for count, weight in exact_weights(left, right, size) {
    expect (mode.ln_height(count).exp() - weight).abs() <= 1e-10 * weight + F64.smallest_normal()
  }
}

test "a height is exact in a wide peak too" (a: Amount, b: Amount, c: Amount) {
  for urn in urns.generated(a, b, c) {
    mode = likeliest(urn.left, urn.right, urn.size)
    for (count, height) in urn.heights() {
      expect (mode.ln_height(count) - height.ln()).abs() <= 1e-10
    }
  }
}

test "the heights are right however wide the peak is" (a: Amount, b: u8, c: u8) {
  total = each(1_000_000_000 + a.up_to(most - 1_000_000_000), most)
  left = total / (Int(b) + 2)
  urn = Urn { left, right: total - left, size: total / 258 * (Int(c) + 1) }
  skew = F64(urn.right - urn.left) / F64(total) * (1.0 - 2.0 * F64(urn.size) / F64(total))
  mode = likeliest(urn.left, urn.right, urn.size)
  peak = Peak { ..mode.peak(), mean_past_mode: -urn.distance(urn.mode()), variance: urn.variance() }
  expect follows_series(peak, skew, count => mode.ln_height(count))
}
