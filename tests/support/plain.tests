// The plain way to make each draw. Tuned code has to give the same counts from the same generator,
// and leave it in the same state, so that a user's seed goes on drawing what it always has.
//
// Every choice that decides a draw is repeated here, so that changing it in the package fails a
// test. Only the logarithms are shared. Those have one right answer, which their own tests check.

import random { Rng }
import ../../sampling/logarithms { factorial_bend, ln_ratio }

pub fn subsample(counts: [Int], size: Int, edit rng: Rng) -> List<Int> {
  if size == 0 { return List.filled(counts.size, 0) }
  if counts.size == 1 { return [size] }

  left = counts[..counts.size / 2]
  right = counts[counts.size / 2..]
  on_left = hypergeometric(left.sum(), right.sum(), size, edit rng)
  subsample(left, on_left, edit rng) + subsample(right, size - on_left, edit rng)
}

pub fn ladder(counts: [Int], sizes: [Int], edit rng: Rng) -> List<List<Int>> {
  var rungs = List<List<Int>>(), above = copy counts
  for size in sizes {
    above = subsample(above, size, edit rng)
    rungs.push(above)
  }

  rungs
}

// Above another rung, the draw is of the units to leave out, from those that the lower one lacks.
pub fn add_rung(counts: [Int], rungs: [List<Int>], size: Int, edit rng: Rng) -> List<List<Int>> {
  higher = rungs.filter(rung => rung.sum() >= size)
  lower = rungs.filter(rung => rung.sum() < size)
  above = higher.last() else copy counts
  var own_rng = hashed(rng.next(), [size] + above + (lower.first() else []))
  below = lower.first() else return higher + [subsample(above, size, edit own_rng)]
  between = List.filled_by(counts.size, at => above[at] - below[at])
  left_out = subsample(between, above.sum() - size, edit own_rng)
  higher + [List.filled_by(counts.size, at => above[at] - left_out[at])] + lower
}

// Each number is mixed into a seed, whose generator gives the next seed.
fn hashed(first_seed: u64, numbers: [Int]) -> Rng {
  var seed = first_seed
  for number in numbers {
    var rng = random.new(seed ^ u64(number))
    seed = rng.next()
  }

  random.new(seed)
}

pub fn split(counts: [Int], sizes: [Int], edit rng: Rng) -> List<List<Int>> {
  var parts = List<List<Int>>(), rest = copy counts
  for size in sizes {
    part = subsample(rest, size, edit rng)
    for at, count in part { rest[at] -= count }
    parts.push(part)
  }

  parts
}

pub fn split_evenly(counts: [Int], parts: Int, edit rng: Rng) -> List<List<Int>> {
  var sizes = List.filled(parts, counts.sum() / parts)
  for at in 0..counts.sum() % parts { sizes[at] += 1 }
  split(counts, sizes, edit rng)
}

pub fn thin(counts: [Int], probability: F64, edit rng: Rng) -> List<Int> {
  size = binomial(counts.sum(), probability, edit rng)
  subsample(counts, size, edit rng)
}

pub fn split_by_weights(counts: [Int], weights: [F64], edit rng: Rng) -> List<List<Int>> {
  heaviest = weights.max_by(weight => weight) else panic("there's a weight")
  sizes = sizes_by_weights(counts.sum(), weights.map(weight => weight / heaviest), edit rng)
  split(counts, sizes, edit rng)
}

fn sizes_by_weights(units: Int, weights: [F64], edit rng: Rng) -> List<Int> {
  if units == 0 { return List.filled(weights.size, 0) }
  if weights.size == 1 { return [units] }

  left = weights[..weights.size / 2]
  right = weights[weights.size / 2..]
  total = left.sum() + right.sum()
  on_left = if left.sum() <= right.sum() {
    binomial(units, left.sum() / total, edit rng)
  } else {
    units - binomial(units, right.sum() / total, edit rng)
  }

  sizes_by_weights(on_left, left, edit rng) + sizes_by_weights(units - on_left, right, edit rng)
}

pub fn binomial(units: Int, chance: F64, edit rng: Rng) -> Int {
  if chance == 0.0 { return 0 }
  if chance > 0.5 { return units - binomial(units, 1.0 - chance, edit rng) }

  (whole, fraction) = exact_product(units, chance)
  mode = whole + Int(fraction + chance >= 1.0)
  mean_past_mode = fraction - F64(mode - whole)
  slope = ln_ratio(
    (F64(units - mode) + 1.0) * chance,
    (F64(mode) + 1.0) * (1.0 - chance),
    mean_past_mode + 2.0 * chance - 1.0,
  )

  variance = F64(units) * chance * (1.0 - chance)
  by_rejection(0, mode, units, mean_past_mode, variance, edit rng, count => {
    F64(count - mode) * slope
      - factorial_bend(mode, count)
      - factorial_bend(units - mode, units - count)
  })
}

// Returns the whole part and the fraction.
fn exact_product(units: Int, chance: F64) -> (Int, F64) {
  if F64(units) * chance < 0.5 { return (0, F64(units) * chance) }

  var numerator = chance, denominator = i128(1)
  while numerator != numerator.floor() {
    numerator *= 2.0
    denominator *= 2
  }

  product = i128(units) * numerator.to_int_clamped()
  (Int(product / denominator), F64(product % denominator) / F64(denominator))
}

pub fn hypergeometric(left: Int, right: Int, size: Int, edit rng: Rng) -> Int {
  total = left + right
  fewest = min(min(left, right), min(size, total - size))
  if fewest > 24 { return large_hypergeometric(left, right, size, edit rng) }
  if fewest == size { return hits(size, left, total, edit rng) }
  if fewest == left { return hits(left, size, total, edit rng) }
  if fewest == right { return size - hits(right, size, total, edit rng) }
  left - hits(total - size, left, total, edit rng)
}

// Picks units one at a time, and returns how many were among the `marked` ones.
fn hits(picks: Int, marked: Int, total: Int, edit rng: Rng) -> Int {
  var found = 0
  for picked in 0..picks {
    if rng.below(total - picked) < marked - found { found += 1 }
  }

  found
}

fn large_hypergeometric(left: Int, right: Int, size: Int, edit rng: Rng) -> Int {
  mode = Int((i128(size) + 1) * (i128(left) + 1) / (i128(left) + right + 2))
  falling = i128(left - mode + 1) * (size - mode + 1)
  rising = i128(mode + 1) * (right - size + mode + 1)
  slope = ln_ratio(F64(falling), F64(rising), F64(falling - rising))

  (total, unpicked) = (F64(left) + F64(right), F64(left + right - size))
  mean_past_mode = F64(i128(left) * size - i128(left + right) * mode) / total
  variance = F64(left) * F64(right) * F64(size) * unpicked / (total * total * (total - 1.0))
  (lowest, highest) = (max(0, size - right), min(left, size))
  by_rejection(lowest, mode, highest, mean_past_mode, variance, edit rng, count => {
    F64(count - mode) * slope
      - factorial_bend(mode, count)
      - factorial_bend(size - mode, size - count)
      - factorial_bend(left - mode, left - count)
      - factorial_bend(right - size + mode, right - size + count)
  })
}

// The ratio of uniforms, with every try settled by its count's height.
fn by_rejection(
  lowest: Int,
  mode: Int,
  highest: Int,
  mean_past_mode: F64,
  variance: F64,
  edit rng: Rng,
  ln_height: fn(Int) -> F64,
) -> Int {
  width = 1.7155277699214135 * (variance + 0.5).sqrt() + 0.8989161620588988
  loop {
    level = 1.0 - rng.float()
    proposal = (mean_past_mode + 0.5 + width * (rng.float() - 0.5) / level).floor()
    offset = proposal.to_int(lowest - mode, highest - mode) else continue
    if 2.0 * level.ln() <= ln_height(mode + offset) { return mode + offset }
  }
}

// A study has a row of counts for each sample.
pub type Rows = List<List<Int>>

// Subsamples each row to its size, in order. A row's zeros take no part in its draw.
pub fn subsample_rows(rows: Rows, sizes: [Int], edit rng: Rng) -> Rows {
  var drawn = copy rows
  for at, size in sizes {
    held = List.filled_by(rows[at].size, column => column).filter(column => rows[at][column] > 0)
    picked = subsample(held.map(column => rows[at][column]), size, edit rng)
    for cell, column in held { drawn[at][column] = picked[cell] }
  }

  drawn
}

pub fn even_depth(rows: Rows, depth: Int, keeps_shallow: Bool, edit rng: Rng) -> Rows {
  kept = rows.filter(row => keeps_shallow or row.sum() >= depth)
  subsample_rows(kept, kept.map(row => min(row.sum(), depth)), edit rng)
}

pub fn subsample_study(rows: Rows, size: Int, edit rng: Rng) -> Rows {
  sizes = subsample(rows.map(row => row.sum()), size, edit rng)
  subsample_rows(rows, sizes, edit rng)
}

pub fn thin_study(rows: Rows, probability: F64, edit rng: Rng) -> Rows {
  size = binomial(rows.sum(row => row.sum()), probability, edit rng)
  subsample_study(rows, size, edit rng)
}

pub fn split_study(rows: Rows, weights: [F64], edit rng: Rng) -> List<Rows> {
  var parts = List<Rows>(), rest = copy rows
  for sizes in split_by_weights(rows.map(row => row.sum()), weights, edit rng) {
    part = subsample_rows(rest, sizes, edit rng)
    for at, row in part {
      for column, count in row { rest[at][column] -= count }
    }

    parts.push(part)
  }

  parts
}
