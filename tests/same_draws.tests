import random { Rng }
import tallies { Tally }
import ./support/inputs { Amount, Shift, table_of }
import ./support/plain

// Expects every kind of draw to come out as it does the plain way. The generators are compared
// after each call, so that the first line to fail is that of the call at fault.
fn expect_plain_draws(whole: Tally<Int>, size: Int, seed: u64) {
  var rng = random.new(seed), again = random.new(seed)
  expect whole.subsample(size, edit rng).counts == plain.subsample(whole.counts, size, edit again)
  expect rng.stand_in() == again.stand_in()

  rung_sizes = [size, size / 2, size / 50]
  rungs = whole.ladder(rung_sizes, edit rng)
  expect rungs.map(rung => rung.counts) == plain.ladder(whole.counts, rung_sizes, edit again)
  expect rng.stand_in() == again.stand_in()

  part_sizes = [size / 3, whole.total - size, size - size / 3]
  parts = whole.split(part_sizes, edit rng)
  expect parts.map(part => part.counts) == plain.split(whole.counts, part_sizes, edit again)
  expect rng.stand_in() == again.stand_in()

  // A drawn table has to be as good as one that a user made.
  for drawn in [parts[0], parts[2], rungs[1]] {
    half = drawn.total / 2
    expect drawn.subsample(half, edit rng).counts == plain.subsample(drawn.counts, half, edit again)
    expect rng.stand_in() == again.stand_in()
  }

  thirds = whole.split_evenly(3, edit rng)
  expect thirds.map(part => part.counts) == plain.split_evenly(whole.counts, 3, edit again)
  expect rng.stand_in() == again.stand_in()

  expect adds_rungs_plainly(whole, [size / 2, size / 50, size, size / 3, size / 5, size / 2], seed)
  expect thins_plainly(whole, F64(size) / F64(max(whole.total, 1)), seed)
  expect splits_plainly(whole, [F64(size), 1.0, F64(whole.total - size)], seed)
}

fn adds_rungs_plainly(whole: Tally<Int>, sizes: [Int], seed: u64) -> Bool {
  var rng = random.new(seed), again = random.new(seed)
  var rungs = List<Tally<Int>>(), plain_rungs = List<List<Int>>()
  for size in sizes {
    rungs = whole.add_rung(rungs, size, edit rng)
    plain_rungs = plain.add_rung(whole.counts, plain_rungs, size, edit again)
  }

  rungs.map(rung => rung.counts) == plain_rungs and rng.stand_in() == again.stand_in()
}

fn thins_plainly(whole: Tally<Int>, probability: F64, seed: u64) -> Bool {
  var rng = random.new(seed), again = random.new(seed)
  whole.thin(probability, edit rng).counts == plain.thin(whole.counts, probability, edit again)
    and rng.stand_in() == again.stand_in()
}

fn splits_plainly(whole: Tally<Int>, weights: [F64], seed: u64) -> Bool {
  var rng = random.new(seed), again = random.new(seed)
  whole.split_by_weights(weights, edit rng).map(part => part.counts)
      == plain.split_by_weights(whole.counts, weights, edit again)
    and rng.stand_in() == again.stand_in()
}

test "rungs of any sizes are added plainly" (
  amounts: List<Amount>,
  wanted: List<Amount>,
  seed: u64,
) {
  whole = table_of(amounts)
  sizes = wanted.map(amount => amount.up_to(whole.total))
  expect adds_rungs_plainly(whole, each(sizes, sizes.sorted().reversed()), seed)
}

test "any probability thins plainly" (amounts: List<Amount>, amount: Amount, seed: u64) {
  chance = F64(amount.up_to(Int.max_value())) / F64(Int.max_value())
  for probability in [0.0, 1e-300, chance, 0.5, 0.5.nextafter(1.0), 1.0 - chance, 1.0] {
    expect thins_plainly(table_of(amounts), probability, seed)
  }
}

test "any weights split plainly" (amounts: List<Amount>, numbers: List<Amount>, seed: u64) {
  // With the small limit, many weights are 0 or tie.
  for limit in [2, Int.max_value()] {
    weights = numbers.map(number => F64(number.up_to(limit))) + [1.0]
    expect splits_plainly(table_of(amounts), weights, seed)
  }
}

test "a generated table draws plainly" (amounts: List<Amount>, amount: Amount, seed: u64) {
  whole = table_of(amounts)
  size = amount.up_to(whole.total)
  expect_plain_draws(whole, size, seed)
  expect_plain_draws(whole, whole.total - size, seed)
  expect_plain_draws(whole, whole.total / 2, seed)
}

test "a table whose counts are of one magnitude draws plainly" (
  categories: u8,
  shift: Shift,
  amount: Amount,
  seed: u64,
) {
  var rng = random.new(seed)
  whole = tallies.from_counts(List.filled_by(categories, _ => Int(rng.next() >> shift) / 256))
  expect_plain_draws(whole, amount.up_to(whole.total), seed)
  expect_plain_draws(whole, whole.total / 3, seed)
}

test "a draw that turns on the last bit of a variance is the plain one" {
  var rng = random.new(256)
  whole = tallies.from_counts(List.filled_by(95, _ => Int(rng.next() >> 1) / 256))
  expect_plain_draws(whole, whole.total / 3, 256)
}

test "a table of any length draws plainly" {
  var rng = random.new(1)
  for categories in 0..300 {
    whole = tallies.from_counts(List.filled_by(categories, _ => rng.below(3) * rng.below(200)))
    expect_plain_draws(whole, whole.total / 3, rng.next())
  }
}

test "a few units are drawn plainly from many categories" {
  var rng = random.new(1)
  (categories, share_held) = (each(64, 65, 129, 1000), each(0.02, 0.5, 1.0))
  whole = tallies.from_counts(List.filled_by(categories, _ => {
    Int(rng.chance(share_held)) * rng.between(1, 3)
  }))

  for size in 0..=min(whole.total, 8) { expect_plain_draws(whole, size, rng.next()) }
}

test "words draw plainly" {
  var rng = random.new(1), counts = List.filled_by(3000, rank => 1_500_000 / (rank + 1))
  rng.shuffle(edit counts)
  whole = tallies.from_counts(counts)
  expect_plain_draws(whole, whole.total / each(1, 2, 10, 100, 3000, 1_000_000), 2)
}

test "genes draw plainly" {
  var rng = random.new(1)
  whole = tallies.from_counts(List.filled_by(5000, _ => {
    if rng.chance(0.4) { 0 } else { (3.5 + 2.8 * rng.normal()).exp().ceil().to_int_clamped() }
  }))

  expect_plain_draws(whole, whole.total / 30 * each(1, 10, 29), 2)
}

test "votes draw plainly" {
  var rng = random.new(1)
  var counts = [81_000_000, 74_000_000, 3_500_000, 1_100_000, 350_000, 60_000, 5000, 300]
  for _ in 0..2000 {
    expect_plain_draws(tallies.from_counts(counts), 1000, rng.next())
    rng.shuffle(edit counts)
  }
}

// The package and the plain way could be changed together, so the numbers in the tests below were
// taken from the package as it was before it was tuned, or when a later call was added. Those of
// `add_rung` are from when it got a generator of its own.
test "a seed draws what it did in the first release" {
  var rng = random.new(1), counts = List.filled_by(3000, rank => 4_000_000_000 / (rank + 1).pow(3))
  rng.shuffle(edit counts)
  whole = tallies.from_counts(counts)
  var drawn = whole.split_by_weights([8.0, 1.0, 1.0], edit rng)
  drawn.push(whole.thin(0.01, edit rng))
  drawn.append(whole.ladder([2_000_000_000, 100_000], edit rng))
  checksums = drawn.map(tally => List.filled_by(3000, at => at * tally.counts[at]).sum())
  expect checksums
    == [5210112679989, 651300826613, 651180280923, 65130278623, 2708949294837, 135511297]
}

type Call = subsample | ladder | add_rung | split | split_evenly | thin | split_by_weights

// Returns a digest of what a call draws from 1,000 tables of every magnitude, and of the state that
// it leaves each generator in.
fn digest_of(call: Call) -> u64 {
  var digest: u64 = 0
  for seed in 0..1000 {
    var rng = random.new(seed)
    whole = tallies.from_counts(List.filled_by(seed % 199, _ => Int(rng.next() >> (9 + seed % 55))))
    (size, chance) = (whole.total >> rng.below(20), rng.float().ldexp(-rng.below(3) * 9))
    drawn: List<Tally<Int>> = match call {
      :subsample => [whole.subsample(size, edit rng)]
      :ladder => whole.ladder([size, size / 7], edit rng)
      :add_rung => {
        rungs = whole.ladder([size / 2, size / 7], edit rng)
        whole.add_rung(rungs, size >> (seed % 4), edit rng)
      }
      :split => whole.split([whole.total - size, size], edit rng)
      :split_evenly => whole.split_evenly(1 + seed % 4, edit rng)
      :thin => [whole.thin(chance, edit rng)]
      :split_by_weights => whole.split_by_weights([0.3, 0.0, chance, 0.3, 0.3], edit rng)
    }

    for count in drawn.flat_map(tally => tally.counts) { digest = digest *% 31 +% u64(count) }
    digest ^= rng.next()
  }

  digest
}

test digest_of {
  :subsample        => 0x5795_a467_bc9f_a9d0
  :ladder           => 0x4c2a_bde5_d66d_968e
  :add_rung         => 0xadfb_d906_2f55_ccf7
  :split            => 0xebba_5a0d_4a6d_7608
  :split_evenly     => 0x9e23_f13d_fde2_186a
  :thin             => 0xdec8_b773_7073_06af
  :split_by_weights => 0x157a_efd7_f51f_1e8c
}
