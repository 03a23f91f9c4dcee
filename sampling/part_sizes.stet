// Decides how many units each part of a split gets.

import random { Rng }
import ./binomial

// Returns sizes that differ by at most one, with the larger ones first.
pub fn even(units: Int, parts: Int) -> List<Int> {
  proved require units >= 0, parts >= 1
  claim result.size == parts and result.sum() == units
  claim every at, size in result { size == units / parts + Int(at < units % parts) }

  List.filled_by(parts, at => units / parts + Int(at < units % parts))
}

// Sends each unit to a part in proportion to the weights, and returns how many each part got. The
// weights have to be finite, with none negative and at least one positive.
pub fn weighted(units: Int, weights: [F64], edit rng: Rng) -> List<Int> {
  proved require units >= 0, weights.size >= 1
  claim result.size == weights.size and result.sum() == units
  claim every size in result { size >= 0 }

  // Scaling keeps the sum of huge weights finite.
  heaviest = weights.max_by(weight => weight) else never
  descend(units, weights.map(weight => weight / heaviest), edit rng)
}

// Shares the units between the two halves of the parts, and then within each half.
fn descend(units: Int, weights: [F64], edit rng: Rng) -> List<Int> {
  require units >= 0, weights.size >= 1
  claim result.size == weights.size and result.sum() == units
  claim every size in result { size >= 0 }
  decreases weights.size

  // A half that weighs nothing gets no units, so it stops here, before its shares would be 0 / 0.
  if units == 0 { return List.filled(weights.size, 0) }
  if weights.size == 1 { return [units] }

  left = weights[..weights.size / 2]
  right = weights[weights.size / 2..]
  on_left = left_share(units, left.sum(), right.sum(), edit rng)
  descend(on_left, left, edit rng) + descend(units - on_left, right, edit rng)
}

// The lighter side's share is the one that's drawn, since the other's chance could round to 1.
fn left_share(units: Int, left: F64, right: F64, edit rng: Rng) -> Int {
  require units >= 0
  claim 0 <= result <= units

  chance = min(left, right) / (left + right)
  if not (0.0 <= chance <= 1.0) { panic("units only reach parts that have some weight") }

  lighter = binomial.draw(units, chance, edit rng)
  if left <= right { lighter } else { units - lighter }
}
