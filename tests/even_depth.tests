import random
import tallies { IfShallow, Study, from_tables }
import ../sampling/fairness { follows }
import ./support/by_hand { every_deal }
import ./support/grids { Grid, counts_of, grid_of }
import ./support/inputs { Amount, Sighting, tables_of, tally_of, three_sites }

fn gut_and_skin() -> Study<Text> {
  from_tables([
    ("gut", tally_of([("a", 5), ("b", 0), ("c", 3)])),
    ("skin", tally_of([("d", 2), ("a", 1)])),
  ])
}

test "a refusal names the first shallow sample, and uses no random numbers" {
  var rng = random.new(1)
  expect three_sites().even_depth(8, :refuse, edit rng) fails :shallow_sample("skin", 3)
  expect three_sites().even_depth(9, :refuse, edit rng) fails :shallow_sample("gut", 8)

  // Here a sample that would need a draw comes before the shallow one.
  expect three_sites().even_depth(4, :refuse, edit rng) fails :shallow_sample("skin", 3)
  expect three_sites().even_depth(-1, each(IfShallow.all), edit rng) fails :negative_depth(-1)
  expect rng.stand_in() == random.new(1).stand_in()
}

test "a shallow sample is dropped or kept whole, and is reported either way" {
  if_shallow = each(IfShallow.drop, IfShallow.keep)
  samples = if if_shallow is :drop { "gut soil" } else { "gut skin soil" }
  var unchanged: List<Int> = [5, 0, 3, 0, 0]
  if if_shallow is :keep { unchanged.extend([1, 0, 0, 2, 0]) }

  study = three_sites()
  chances = Map.of([(2, 6.0), (3, 24.0), (4, 15.0)], ((c, chance)) => {
    (unchanged + [0, 0, c, 8 - c, 0], chance)
  })

  expect follows(chances, (edit rng) => {
    (even, shallow) = study.even_depth(8, if_shallow, edit rng)
    expect even.sample_names().join(" ") == samples and shallow == ["skin"]
    expect even.categories() == ["a", "b", "c", "d", "e"]
    counts_of(even)
  })
}

test "keeping every sample whole uses no random numbers" {
  var rng = random.new(1)
  (even, shallow) = gut_and_skin().even_depth(12, :keep, edit rng)
  expect grid_of(even) == Grid {
    samples: ["gut", "skin"],
    categories: ["a", "b", "c", "d"],
    rows: [[5, 0, 3, 0], [1, 0, 0, 2]],
  }

  expect shallow == ["gut", "skin"] and rng.stand_in() == random.new(1).stand_in()
}

test "dropping every sample leaves the categories" {
  var rng = random.new(1)
  (even, shallow) = three_sites().even_depth(each(11, Int.max_value()), :drop, edit rng)
  expect grid_of(even) == Grid { samples: [], categories: ["a", "b", "c", "d", "e"], rows: [] }
  expect even.pooled().counts == [0, 0, 0, 0, 0] and shallow == ["gut", "skin", "soil"]
}

test "a study that has lost every sample can still be drawn from" {
  var rng = random.new(1)
  no_samples = Grid { samples: [], categories: ["a", "b", "c", "d"], rows: [] }
  (emptied, _) = gut_and_skin().even_depth(12, :drop, edit rng)
  expect grid_of(emptied) == no_samples

  (even, shallow) = emptied.even_depth(5, :refuse, edit rng)
  expect grid_of(even) == no_samples and shallow.is_empty()
  expect emptied.split_by_weights([1.0, 1.0], edit rng).map(grid_of) == [no_samples, no_samples]
  expect emptied.subsample(1, edit rng) fails :size_out_of_range(1, 0)
  expect emptied.without_empty_categories().categories().is_empty()
}

test "no sample is shallow at depth 0" {
  var rng = random.new(1)
  (even, shallow) = three_sites().even_depth(0, each(IfShallow.all), edit rng)
  expect grid_of(even).rows == List.filled(3, List.filled(5, 0)) and shallow.is_empty()
}

test "a sample that's one unit short of a huge depth is shallow" {
  var rng = random.new(1)
  study = from_tables([("x", tally_of([("a", 1 << 62)])), ("y", tally_of([("a", (1 << 62) - 1)]))])
  (even, shallow) = study.even_depth(1 << 62, :drop, edit rng)
  expect grid_of(even) == Grid { samples: ["x"], categories: ["a"], rows: [[1 << 62]] }
  expect shallow == ["y"]
}

test "every sample is brought to the depth, or else is reported" (
  samples: List<List<Sighting>>,
  amount: Amount,
  if_shallow: IfShallow,
  seed: u64,
) {
  var rng = random.new(seed)
  tables = tables_of(samples, each(20, Int.max_value()))
  (study, whole) = (from_tables(tables), Grid.of(tables))
  depth = amount.up_to(study.depths.counts.max() else 1)
  short = tables.filter(((_, tally)) => tally.total < depth)
  if if_shallow is :refuse and short.first() is some((name, tally)) {
    expect study.even_depth(depth, :refuse, edit rng) fails :shallow_sample(name, tally.total)
    expect rng.stand_in() == random.new(seed).stand_in()
    return
  }

  (even, shallow) = study.even_depth(depth, if_shallow, edit rng)
  kept = tables.filter(((_, tally)) => tally.total >= depth or if_shallow is :keep)
  expect shallow == short.map(((name, _)) => name)
  expect even.sample_names() == kept.map(((name, _)) => name)
  expect even.depths.counts == kept.map(((_, tally)) => min(tally.total, depth))
  expect grid_of(even).is_within(whole) and grid_of(study) == whole
}

test "two samples that are alike are drawn independently" {
  pair = tally_of([("a", 1), ("b", 1)])
  study = from_tables([("x", pair), ("y", pair)])
  outcomes: List<List<Int>> = [[1, 0, 1, 0], [1, 0, 0, 1], [0, 1, 1, 0], [0, 1, 0, 1]]
  expect follows(
    Map.of(outcomes, outcome => (outcome, 1.0)),
    (edit rng) => counts_of(study.even_depth(1, :refuse, edit rng).0),
  )
}

test "an even depth is as likely as one that's drawn by hand" {
  study = from_tables([
    ("x", tally_of([("a", 3), ("b", 1), ("c", 2)])),
    ("y", tally_of([("c", 4), ("a", 2)])),
  ])

  outcomes = every_deal([3, 1, 2, 2, 0, 4], [1.0, 1.0], piles => {
    if piles[0][..3].sum() == 3 and piles[0][3..].sum() == 3 { some(piles[0]) } else { none }
  })

  expect follows(outcomes, (edit rng) => counts_of(study.even_depth(3, :refuse, edit rng).0))
}
