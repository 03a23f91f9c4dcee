// Decides how many units each part of a split gets.

import random { Rng }
import ./binomial

// No list is long enough for its scaled weights to add up to this, however they're rounded.
const heaviest_total = 1e30

// Returns sizes that differ by at most one, with the larger ones first.
pub fn even(units: Int, parts: Int) -> List<Int> {
  proved require units >= 0, parts >= 1
  claim result.size == parts and result.sum() == units
  claim every at, size in result { size == units / parts + Int(at < units % parts) }

  List.filled_by(parts, at => units / parts + Int(at < units % parts))
}

// Sends each unit to a part in proportion to the weights, and returns how many each part got.
pub fn weighted(units: Int, weights: [F64], edit rng: Rng) -> List<Int> {
  proved require units >= 0, has_weight(weights)
  proved require every weight in weights { weight.is_finite() and weight >= 0.0 }
  claim are_shares(result, units, weights)
  claim binomial.draw.calls.size < weights.size

  // Scaling keeps the sum of huge weights finite.
  heaviest = weights.max_by(weight => weight) else never
  descend(units, weights.map(weight => weight / heaviest), edit rng)
}

// Shares the units between the two halves of the parts, and then within each half.
fn descend(units: Int, weights: [F64], edit rng: Rng) -> List<Int> {
  require units >= 0, weights.size >= 1
  proved require are_scaled(weights), units == 0 or has_weight(weights)
  claim are_shares(result, units, weights)
  claim binomial.draw.calls.size < weights.size
  decreases weights.size

  // A half that weighs nothing gets no units, so it stops here, before its shares would be 0 / 0.
  if units == 0 { return List.filled(weights.size, 0) }
  if weights.size == 1 { return [units] }

  left = weights[..weights.size / 2]
  right = weights[weights.size / 2..]
  on_left = left_share(units, total_weight(left), total_weight(right), edit rng)
  descend(on_left, left, edit rng) + descend(units - on_left, right, edit rng)
}

fn total_weight(weights: [F64]) -> F64 {
  proved require are_scaled(weights)
  claim 0.0 <= result <= heaviest_total and (result > 0.0) == has_weight(weights)

  weights.sum()
}

// The lighter side's share is the one that's drawn, since the other's chance could round to 1.
fn left_share(units: Int, left: F64, right: F64, edit rng: Rng) -> Int {
  require units >= 0
  proved require 0.0 <= left <= heaviest_total, 0.0 <= right <= heaviest_total
  proved require left > 0.0 or right > 0.0
  claim 0 <= result <= units
  claim (left > 0.0 or result == 0) and (right > 0.0 or result == units)

  lighter = binomial.draw(units, min(left, right) / (left + right), edit rng)
  if left <= right { lighter } else { units - lighter }
}

// Whether there's a size for each weight, they add up to the units, and a weight of 0 gets none.
spec fn are_shares(sizes: [Int], units: Int, weights: [F64]) -> Bool {
  sizes.size == weights.size
    and sizes.sum() == units
    and every at, size in sizes { size >= 0 and (weights[at] > 0.0 or size == 0) }
}

spec fn has_weight(weights: [F64]) -> Bool {
  any weight in weights { weight > 0.0 }
}

spec fn are_scaled(weights: [F64]) -> Bool {
  every weight in weights { 0.0 <= weight <= 1.0 }
}
