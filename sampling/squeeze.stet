// Settles nearly every try of a hypergeometric draw, without a logarithm or the exact mode.
//
// A try of rejection.stet keeps its count if 2 * ln(the mode's chance / the count's) is at most
// -4 * ln(level), which is called the level's depth here. At the depth where the two are equal,
//
//     distance * (distance + skew * (1 - depth / 3)) - variance * depth
//
// is nearly 0, where `distance` is the count less the mean. That's a bell curve with the first of
// Cornish and Fisher's corrections. What's left over is between -(1/4 + depth^2 / 9) and 5/8.
//
// For a wide peak, that follows from Stirling's series. Let x be the product of the two sides'
// shares of the units, y that of the picked and unpicked shares, and m the mode's distance. Then
// skew^2 is (1 - 4x)(1 - 4y), and as the variance grows, what's left over tends to
//
//     m * (m + skew)
//       + depth * ((1 - 2x)(1 - 2y) / 2 - skew^2 / 3 - xy)
//       + depth^2 * (skew^2 / 9 - (1 - 3x)(1 - 3y) / 6)
//
// Since m is within 1/2 of -skew / 2, the first line is from -skew^2 / 4 to (1 - skew^2) / 4. With
// either of those the sum is linear in x and in y, so its extremes are where each is 0 or 1/4. None
// of them is under -(1/4 + depth^2 / 18) or over 5/8.
//
// For a narrow peak the limits were measured. squeeze.tests checks them, and this formula too.

import ./rejection { width_per_deviation }

// Levels are grouped in bands, by the top bits of the random number that they come from.
const band_bits = 9
const band_count = 1 << band_bits

// The formula's terms at one depth.
data Edge { least_depth: F64, most_depth: F64, tilt: F64, least_leftover: F64 }

const most_leftover = 0.7

// Rounding may move a mean of ten billion by 2e-5, and the formula by twice that times `distance`,
// which in a wide peak is more than the limits allow. But it's under 0.0004 plus this share of
// distance^2, so the depth is given that much slack.
const depth_slack = 1e-6

fn Edge.at(level: F64) -> Edge {
  depth = -4.0 * level.ln()
  Edge {
    least_depth: depth * (1.0 - depth_slack),
    most_depth: depth * (1.0 + depth_slack),
    tilt: 1.0 - depth / 3.0,
    least_leftover: -0.27 - depth * depth / 9.0,
  }
}

// A band's top is at its own index, and its bottom at the next.
const edges: List<Edge> = List.filled_by(band_count + 1, band => Edge.at(top_level(band)))

// For each band, how many of the lowest random numbers, and of the highest, propose a hopeless
// count.
const fringes: List<u64> = List.filled_by(band_count, band => {
  // A bell curve keeps the tries within this reach of the middle, which peaks at a level of
  // 1 / sqrt(e). The extra is for the longer tail of a skewed distribution.
  level = min(top_level(band), (-0.5).exp())
  reach = level * (-4.0 * level.ln()).sqrt() / width_per_deviation + 0.002
  u64(max(0.5 - reach, 0.0).ldexp(64).to_int_clamped(low: 0))
})

fn top_level(band: Int) -> F64 { max(1.0 - F64(band) / F64(band_count), 1.0.ldexp(-53)) }

fn band_of(level_bits: u64) -> Int { Int(level_bits >> (64 - band_bits)) }

// Whether every distribution discards the try that's made from these two random numbers. That's one
// try in five. It needs nothing from the draw before, so the processor can find it out early.
pub inline fn is_hopeless(level_bits: u64, across_bits: u64) -> Bool {
  fringe = fringes[band_of(level_bits)]
  across_bits +% fringe < fringe +% fringe  // The highest numbers wrap around to join the lowest.
}

// `skew` is the third central moment over the variance, as it is for a large total.
pub data Shape { mean: F64, variance: F64, skew: F64 }

// Returns the shape of a draw that picks `picked` of the units on the two sides.
pub inline fn Shape.of(left: F64, right: F64, picked: F64, unpicked: F64) -> Shape {
  // There's one division, and it needn't wait for the draw before this one to give `picked`.
  total = left + right
  per_cube = 1.0 / (total * total * (total - 1.0))
  per_square = per_cube * (total - 1.0)
  Shape {
    mean: left * total * per_square * picked,
    variance: left * right * per_cube * (picked * unpicked),
    skew: (right - left) * per_square * (unpicked - picked),
  }
}

// Whether a possible count is certain to be kept at this level.
pub inline fn Shape.surely_keeps(self, count: F64, level_bits: u64) -> Bool {
  @keeps_at(count, edges[band_of(level_bits)])
}

pub inline fn Shape.surely_discards(self, count: F64, level_bits: u64) -> Bool {
  @discards_at(count, edges[band_of(level_bits) + 1])
}

inline fn Shape.keeps_at(self, count: F64, edge: Edge) -> Bool {
  @bell(count, edge) < @variance * edge.least_depth + edge.least_leftover
}

inline fn Shape.discards_at(self, count: F64, edge: Edge) -> Bool {
  @bell(count, edge) > @variance * edge.most_depth + most_leftover
}

inline fn Shape.bell(self, count: F64, edge: Edge) -> F64 {
  (count - @mean) * (count - (@mean - @skew * edge.tilt))
}
