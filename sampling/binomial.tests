import ../tests/support/inputs { Amount }
import ../tests/support/plain
import ./fairness { follows, follows_bell, ln_choose, weights_from }
import ./outline { flaws, follows_series }
import ./tries { aimed }

const most = Int.max_value()

// None of the cases below has any real chance of a count above 1,500.
fn exact_weights(units: Int, probability: F64) -> Map<Int, F64> {
  ln_odds = (probability / (1.0 - probability)).ln()
  weights_from(0, min(units, 1500), count => ln_choose(units, count) + F64(count) * ln_odds)
}

test "a draw is fair" {
  (units, probability) = each(
    (0, 0.5),
    (1, 0.5),
    (1, 0.01),
    (9, 0.3),
    (40, 0.97),
    (2048, 0.5),
    (5_000_000_000, 1e-8),
    (most, 1e-18),
    (most, 1e-20),
  )

  expect follows(
    exact_weights(units, probability),
    (edit rng) => draw(units, probability, edit rng),
  )
}

test "a draw of billions or more is fair" {
  units = each(30_000_000_000, 3_000_000_000_000_000, most)
  eighths = each(1, 4, 7)
  probability = F64(eighths) / 8.0
  variance = F64(units) * probability * (1.0 - probability)
  expect follows_bell(
    units / 8 * eighths,
    variance,
    (edit rng) => draw(units, probability, edit rng),
  )
}

test "the probabilities that are next to 0 and 1 work" {
  var rng = random.new(1)
  expect draw(most, F64.from_bits(1), edit rng) == 0
  expect 850 < most - draw(most, 1.0.nextafter(0.0), edit rng) < 1200  // The mean is 2^63 / 2^53.
}

expect Trials { units: most, chance: 0.375 }.mean() == (3 * (1 << 60) - 1, 0.625)

test "the hat and the bounds hold" (a: Amount, b: Amount, c: Amount) {
  (left, right) = (F64(b.up_to(most)) + 1.0, F64(c.up_to(most)) + 1.0)
  trials = Trials { units: a.up_to(most), chance: min(left, right) / (left + right) }
  peak = trials.peak()
  expect flaws(peak, count => trials.ln_height(peak, count)) == []
}

// The hat is at its tightest when the mean is near 1.
test "the hat and the bounds hold for small means" {
  units = each(1, 2, 3, 5, 12, 100, 1_000_000, most)
  for tenths in 1..=5 * min(units, 20) {
    trials = Trials { units, chance: F64(tenths) / 10.0 / F64(units) }
    peak = trials.peak()
    expect flaws(peak, count => trials.ln_height(peak, count)) == []
  }
}

test "a height is the ratio of two exact chances" {
  (units, chance) = each((9, 0.35), (1400, 0.25), (5_000_000_000, 1.01e-8), (most, 1e-20))
  trials = Trials { units, chance }
  for count, weight in exact_weights(units, chance) {
    height = trials.ln_height(trials.peak(), count).exp()
    expect (height - weight).abs() <= 1e-10 * weight + F64.smallest_normal()
  }
}

test "the heights are right however wide the peak is" (a: Amount, b: Amount) {
  units = 1_000_000 + a.up_to(most - 1_000_000)
  chance = each(F64(10_000 + b.up_to(units / 3)) / F64(units), 0.3, 0.5)
  trials = Trials { units, chance }
  peak = trials.peak()
  expect follows_series(peak, 1.0 - 2.0 * chance, count => trials.ln_height(peak, count))
}

test "a try that's halfway between two counts of a huge peak is the plain one" (seed: u64) {
  var source = random.new(seed)
  (units, chance) = (source.between(1 << 60, most), 0.1 + 0.4 * source.float())
  peak = Trials { units, chance }.peak()
  for step in -20..=20 {
    var rng = aimed(peak.variance, 0.1, F64(step) * 2e7 + 0.5 - peak.mean_past_mode)
    var again = copy rng
    expect draw(units, chance, edit rng) == plain.binomial(units, chance, edit again)
  }
}
