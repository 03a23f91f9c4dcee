// A slow model that lists every unit of a small table, and every way to deal the units into piles.

// How many units of each category are in each pile.
pub type Piles = List<List<Int>>

// Tries every deal, in which a unit goes to each pile in proportion to that pile's weight. Returns
// the weight of each outcome that `view` makes of the piles, and leaves out the deals that it
// returns none for.
pub fn every_deal<T: Key + Copy + Owned>(
  counts: [Int],
  weights: [F64],
  view: fn(Piles) -> T?,
) -> Map<T, F64> {
  var units = List<Int>(), outcomes = Map<T, F64>()
  for category, count in counts { units.grow_by(count, category) }

  // Each digit of a deal's number is the pile that one unit goes to.
  for deal in 0..weights.size.pow(units.size) {
    var piles = List.filled(weights.size, List.filled(counts.size, 0)), digits = deal, weight = 1.0
    for category in units {
      pile = digits % weights.size
      digits /= weights.size
      piles[pile][category] += 1
      weight *= weights[pile]
    }

    if weight > 0.0 and view(piles) is some(outcome) {
      outcomes.get_or_insert(outcome, 0.0) += weight
    }
  }

  outcomes
}
