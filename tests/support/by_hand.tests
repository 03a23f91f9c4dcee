// A slow model that lists every unit of a small table, and every way to deal the units into piles.

// How many units of each category are in each pile.
pub type Piles = List<List<Int>>

// Tries every deal, in which a unit goes to each pile in proportion to that pile's weight. Returns
// the weight of each outcome that `view` makes of the piles, and leaves out the deals that it
// returns none for.
pub fn every_deal<T: Key + Copy + Owned>(
  counts: [Int],
  weights: [F64],
  view: fn(Piles) -> T?,
) -> Map<T, F64> {
  var units = List<Int>(), outcomes = Map<T, F64>()
  for category, count in counts { units.grow_by(count, category) }

  // Each digit of a deal's number is the pile that one unit goes to.
  for deal in 0..weights.size.pow(units.size) {
    var piles = List.filled(weights.size, List.filled(counts.size, 0)), digits = deal, weight = 1.0
    for category in units {
      pile = digits % weights.size
      digits /= weights.size
      piles[pile][category] += 1
      weight *= weights[pile]
    }

    if weight > 0.0 and view(piles) is some(outcome) {
      outcomes.get_or_insert(outcome, 0.0) += weight
    }
  }

  outcomes
}

// Returns the weight of each ladder with these sizes, which come largest first. Each unit goes to
// the pile of the lowest rung that it reaches, or to the last if it reaches none.
pub fn every_ladder(counts: [Int], sizes: [Int]) -> Map<Piles, F64> {
  every_deal(counts, List.filled(sizes.size + 1, 1.0), piles => {
    rungs = List.filled_by(sizes.size, rung => {
      List.filled_by(counts.size, at => piles[..sizes.size - rung].sum(pile => pile[at]))
    })

    if rungs.map(rung => rung.sum()) == sizes { some(rungs) } else { none }
  })
}
