import ../tests/support/inputs { Amount }
import ../tests/support/plain
import ./tries { aimed, rigged }
import ./urns { Urn }

// Whether this many draws in a row come out as those of hypergeometric.stet do.
fn matches_full_draw(left: Int, right: Int, size: Int, seed: u64, draws: Int) -> Bool {
  var rng = random.new(seed), again = random.new(seed)
  for _ in 0..draws {
    if draw(left, right, size, edit rng) != hypergeometric.draw(left, right, size, edit again) {
      return false
    }
  }

  rng.next() == again.next()
}

test "a generated draw is the full one" (a: Amount, b: Amount, c: Amount, seed: u64) {
  left = a.up_to(Int.max_value())
  right = b.up_to(Int.max_value() - left)
  size = c.up_to(left + right)
  for picks in [size, left + right - size, (left + right) / 2] {
    expect matches_full_draw(left, right, picks, seed, 50)
  }
}

test "a draw is the full one when groups tie, and on both sides of few units" {
  left = each(0, 1, 2, 12, few_units, few_units + 1, 60)
  right = each(0, 1, 2, 12, few_units, few_units + 1, 60)
  for size in 0..=left + right { expect matches_full_draw(left, right, size, 1, 50) }
}

test "a draw is the full one on both sides of the largest mean" {
  left = each(19_999_999_990, 20_000_000_010)
  right = each(30, 5000, left, 9_000_000_000_000_000_000)
  expect matches_full_draw(left, right, (left + right) / 2, 1, 20_000)
}

test "a draw from a narrow peak is the full one" {
  rare = each(300, 60_000, 160_000, 319_000, 322_000)
  size = each(1000, 159_999_000)
  expect matches_full_draw(rare, 160_000_000 - rare, size, 1, 20_000)
  expect matches_full_draw(160_000_000 - rare, rare, size, 1, 20_000)
}

// Random tries hardly ever land where a shortcut could be wrong, so the tests below choose theirs.
// They compare with the plain draw of tests/support/plain.tests, which takes no shortcuts at all.

fn starts_plainly(urn: Urn, start: Rng) -> Bool {
  var rng = copy start, again = copy start
  Urn { left, right, size } = urn
  draw(left, right, size, edit rng) == plain.hypergeometric(left, right, size, edit again)
    and rng.next() == again.next()
}

// Whether the draw is the plain one, if its first try is at this level and distance from the mean.
fn tries_plainly(urn: Urn, level: F64, distance: F64) -> Bool {
  starts_plainly(urn, aimed(urn.variance(), level, distance))
}

test "a try that's halfway between two counts of a huge peak is the plain one" (seed: u64) {
  var rng = random.new(seed)
  (left, right) = (rng.between(1 << 60, 1 << 61), rng.between(1 << 60, 1 << 62))
  urn = Urn { left, right, size: rng.between(1 << 59, 1 << 60) }
  for step in -20..=20 {
    expect tries_plainly(urn, 0.1, urn.distance(urn.mode() + step * 20_000_000) + 0.5)
  }
}

test "a try that's nearly halfway between two counts is the plain one" (
  a: Amount,
  b: Amount,
  c: Amount,
) {
  for urn in urns.generated(a, b, c) {
    for (count, height) in urn.heights() {
      for gap in [-2e-4, -1e-4, -1e-5, -1e-6, -1e-9, 1e-9, 1e-6, 1e-5, 1e-4, 2e-4] {
        expect tries_plainly(urn, height.sqrt() / 2.0, urn.distance(count) + 0.5 + gap)
      }
    }
  }
}

test "a try that's only just kept or discarded is the plain one" (a: Amount, b: Amount, c: Amount) {
  for urn in urns.generated(a, b, c) {
    for (count, height) in urn.heights() {
      for factor in [0.99, 1.0 - 1e-9, 1.0 + 1e-9, 1.01] {
        for off_center in [-0.499, 0.499] {
          expect tries_plainly(urn, height.sqrt() * factor, urn.distance(count) + off_center)
        }
      }
    }
  }
}

test "a try from the lowest or the highest numbers is the plain one" (
  a: Amount,
  b: Amount,
  c: Amount,
) {
  extremes: [u64; 5] = [0, (1 << 63) - 1, 1 << 63, (1 << 63) + (1 << 11), u64.max_value()]
  for urn in urns.generated(a, b, c) {
    for level_bits in extremes {
      for across_bits in extremes { expect starts_plainly(urn, rigged(level_bits, across_bits)) }
    }
  }
}

// Each of these counts was discarded at the very bottom of a band, where it has to be kept.
test "rounding a large mean changes no verdict" {
  (left, right, size, count, edge) = each(
    (49_157_000_000, 315_909_000_000, 72_080_000_000, 9_705_574_082, 179.0 / 512.0),
    (159_703_000_000, 1_337_741_000_000, 93_490_000_000, 9_970_636_472, 358.0 / 512.0),
  )

  urn = Urn { left, right, size }
  expect tries_plainly(urn, edge + 1e-15, urn.distance(count))
}
