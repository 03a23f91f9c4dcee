import random
import tallies { Study, from_tables }
import ../sampling/fairness { follows, follows_bell }
import ./support/by_hand { every_deal }
import ./support/grids { Grid, counts_of, grid_of }
import ./support/inputs { Amount, Sighting, tables_of, tally_of, three_sites }

fn has_three_empty_samples(study: Study<Text>) -> Bool {
  grid_of(study) == Grid { ..grid_of(three_sites()), rows: List.filled(3, List.filled(5, 0)) }
}

fn is_drawn_from(part: Study<Text>, whole: Grid) -> Bool {
  part.sample_names() == whole.samples and grid_of(part).is_within(whole)
}

fn adds_back(parts: [Study<Text>], whole: Grid) -> Bool {
  counts = parts.map(counts_of)
  parts.all(part => is_drawn_from(part, whole))
    and every at, count in whole.rows.join([]) { counts.sum(part => part[at]) == count }
}

// Its counts are 2, 0, 1, then 0, 0, 0, and then 1, 2, 0.
fn six_units() -> Study<Text> {
  from_tables([
    ("x", tally_of([("a", 2), ("b", 0), ("c", 1)])),
    ("y", tally_of([])),
    ("z", tally_of([("b", 2), ("a", 1)])),
  ])
}

test "a draw of everything gives the study, and a draw of nothing its empty samples" {
  var rng = random.new(1)
  study = three_sites()
  expect grid_of(study.subsample(21, edit rng)) == grid_of(study)
  expect grid_of(study.thin(1.0, edit rng)) == grid_of(study)
  expect has_three_empty_samples(study.subsample(0, edit rng))
  expect has_three_empty_samples(study.thin(0.0, edit rng))
}

test "a study refuses what a table does, and uses no random numbers" {
  var rng = random.new(1)
  study = three_sites()
  expect study.subsample(22, edit rng) fails :size_out_of_range(22, 21)
  expect study.subsample(-1, edit rng) fails :size_out_of_range(-1, 21)
  expect study.thin(each(1.5, -0.1, F64.nan()), edit rng) fails :bad_probability
  expect study.split_by_weights([1.0, each(-1.0, F64.infinity())], edit rng) fails :bad_weight(1)
  expect study.split_by_weights([0.0, 0.0], edit rng) fails :no_parts
  expect study.split_by_weights([], edit rng) fails :no_parts
  expect rng.stand_in() == random.new(1).stand_in()
}

test "two units of 21 are both skin's once in 70 times" {
  study = three_sites()
  expect follows(Map.of_pairs([(true, 1.0), (false, 69.0)]), (edit rng) => {
    drawn = study.subsample(2, edit rng)
    expect drawn.sample_names() == ["gut", "skin", "soil"]
    drawn.depths.get("skin") == 2
  })
}

test "a split by 1, 0 and 3 adds back, and its first part lacks gut's a 243 times in 1,024" {
  var once = random.new(1)
  study = three_sites()
  parts = study.split_by_weights([1.0, 0.0, 3.0], edit once)
  expect parts.size == 3 and adds_back(parts, grid_of(study)) and has_three_empty_samples(parts[1])
  expect follows(
    Map.of_pairs([(true, 243.0), (false, 781.0)]),
    (edit rng) => study.split_by_weights([1.0, 0.0, 3.0], edit rng)[0].get("gut", "a") == 0,
  )
}

test "no draw moves a unit, or changes the original" (
  samples: List<List<Sighting>>,
  amount: Amount,
  numbers: List<u8>,
  seed: u64,
) {
  var rng = random.new(seed)
  tables = tables_of(samples, each(20, Int.max_value()))
  (study, whole) = (from_tables(tables), Grid.of(tables))
  size = amount.up_to(study.total)
  drawn = study.subsample(size, edit rng)
  expect drawn.total == size and is_drawn_from(drawn, whole)
  expect is_drawn_from(study.thin(rng.float(), edit rng), whole)

  weights = numbers.map(number => F64(number % 4)) + [0.5]
  parts = study.split_by_weights(weights, edit rng)
  expect parts.size == weights.size and adds_back(parts, whole)
  for at, part in parts { expect weights[at] > 0.0 or part.total == 0 }
  expect grid_of(study) == whole
}

test "a study's subsample is as likely as one that's drawn by hand" {
  (study, size) = (six_units(), each(1, 3, 5))
  outcomes = every_deal(counts_of(study), [1.0, 1.0], piles => {
    if piles[0].sum() == size { some(piles[0]) } else { none }
  })

  expect follows(outcomes, (edit rng) => counts_of(study.subsample(size, edit rng)))
}

test "a study's thinning is as likely as one that's done by hand" {
  study = six_units()
  outcomes = every_deal(counts_of(study), [0.3, 0.7], piles => some(piles[0]))
  expect follows(outcomes, (edit rng) => counts_of(study.thin(0.3, edit rng)))
}

test "a study's split is as likely as one that sends each unit by hand" {
  (study, weights) = (six_units(), [5.0, 0.0, 1.0, 2.0])
  outcomes = every_deal(counts_of(study), weights, piles => some(piles))
  expect follows(outcomes, (edit rng) => study.split_by_weights(weights, edit rng).map(counts_of))
}

// Drawing the depths first mustn't narrow or widen the spread of one sample's count of a category.
test "a huge study's draws spread as those of one table's units do" {
  quarter = 1 << 60
  halves = tally_of([("a", quarter), ("b", quarter)])
  study = from_tables([("x", halves), ("y", halves)])
  expect follows_bell(quarter / 2, F64(quarter) * 3.0 / 16.0, (edit rng) => {
    counts_of(study.subsample(2 * quarter, edit rng))[2]
  })

  expect follows_bell(quarter / 4, F64(quarter) * 3.0 / 16.0, (edit rng) => {
    counts_of(study.thin(0.25, edit rng))[2]
  })

  expect follows_bell(quarter / 4, F64(quarter) * 3.0 / 16.0, (edit rng) => {
    counts_of(study.split_by_weights([1.0, 1.0, 2.0], edit rng)[1])[2]
  })

  expect follows_bell(quarter / 2, F64(quarter) / 8.0, (edit rng) => {
    counts_of(study.even_depth(quarter, :refuse, edit rng).0)[2]
  })
}
