import ../tests/inputs { Amount }

fn draws_plainly(left: Int, right: Int, size: Int, seed: u64, draws: Int) -> Bool {
  var rng = random.new(seed), again = random.new(seed)
  for _ in 0..draws {
    if draw(left, right, size, edit rng) != hypergeometric.draw(left, right, size, edit again) {
      return false
    }
  }

  rng.next() == again.next()
}

test "a generated draw is the plain one" (a: Amount, b: Amount, c: Amount, seed: u64) {
  left = a.up_to(Int.max_value())
  right = b.up_to(Int.max_value() - left)
  size = c.up_to(left + right)
  for picks in [size, left + right - size, (left + right) / 2] {
    expect draws_plainly(left, right, picks, seed, 50)
  }
}

test "a draw is the plain one when groups tie, and on both sides of few units" {
  left = each(0, 1, 2, 12, few_units, few_units + 1, 60)
  right = each(0, 1, 2, 12, few_units, few_units + 1, 60)
  for size in 0..=left + right { expect draws_plainly(left, right, size, 1, 50) }
}

test "a draw is the plain one on both sides of the largest mean" {
  left = each(19_999_999_990, 20_000_000_010)
  right = each(30, 5000, left, 9_000_000_000_000_000_000)
  expect draws_plainly(left, right, (left + right) / 2, 1, 20_000)
}

test "a draw from a narrow peak is the plain one" {
  rare = each(300, 60_000, 160_000, 319_000, 322_000)
  size = each(1000, 159_999_000)
  expect draws_plainly(rare, 160_000_000 - rare, size, 1, 20_000)
  expect draws_plainly(160_000_000 - rare, rare, size, 1, 20_000)
}
