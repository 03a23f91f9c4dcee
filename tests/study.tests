import random
import tallies { StudyRefusal, from_tables }
import ./support/grids { Grid, grid_of }
import ./support/inputs { Sighting, tables_of, tally_of, three_sites }
import ./support/plain

test "a study lines its tables up by name" {
  study = three_sites()
  expect study.sample_names() == ["gut", "skin", "soil"]
  expect study.categories() == ["a", "b", "c", "d", "e"]
  expect grid_of(study).rows == [[5, 0, 3, 0, 0], [1, 0, 0, 2, 0], [0, 0, 4, 6, 0]]
  expect study.depths.counts == [8, 3, 10] and study.depth_of("skin") == 3
  expect study.pooled().counts == [6, 0, 7, 8, 0] and study.total == 21
  expect study.non_empty("skin") == [("a", 1), ("d", 2)] and study.get("skin", "c") == 0
}

test "an unknown sample or category gives none" {
  study = three_sites()
  expect study.get("skin", "z") is none and study.get("lake", "a") is none
  expect study.table_of("lake") is none and study.non_empty("lake") is none
  expect study.depth_of("lake") is none and study.depths.get("lake") is none
}

test "a study holds exactly what its tables did" (samples: List<List<Sighting>>) {
  tables = tables_of(samples, each(20, Int.max_value()))
  expect grid_of(from_tables(tables)) == Grid.of(tables)
}

test "a study may have no samples, and a sample no categories" {
  expect grid_of(from_tables<Text>([])) == Grid { samples: [], categories: [], rows: [] }
  expect grid_of(from_tables([("", tally_of([])), (" ", tally_of([("a", 1)]))])).rows == [[0], [1]]
}

test "a repeated sample name is refused" {
  (one, most) = (tally_of([("a", 1)]), tally_of([("a", Int.max_value())]))
  expect from_tables([("gut", one), ("gut", one)]) fails :repeated_sample("gut")
  expect from_tables([("gut", most), ("skin", one), ("gut", one)]) fails :repeated_sample("gut")
  expect from_tables([("gut", one), ("Gut", one)]).total == 2
}

test "the grand total has to fit in an Int" {
  (half, less) = (tally_of([("a", 1 << 62)]), tally_of([("a", (1 << 62) - 1)]))
  expect from_tables([("x", half), ("y", half)]) fails :total_too_large
  expect from_tables([("x", half), ("y", tally_of([("b", 1 << 62)]))]) fails :total_too_large
  expect from_tables([("x", half), ("y", less)]).pooled().get("a") == Int.max_value()
}

test "a study's tables are ordinary ones, which can be drawn from and changed as maps" {
  var rng = random.new(1), again = random.new(1)
  wide = tallies.from_counts(List.filled_by(300, at => at % 3 * at))
  study = from_tables([("narrow", tallies.from_counts([7, 8])), ("wide", wide)])
  for tally in [study.pooled(), study.table_of("wide") else panic("it's there")] {
    expect tally.subsample(500, edit rng).counts == plain.subsample(tally.counts, 500, edit again)
    var counts = tally.to_map()
    counts.swap_remove(0)
    expect counts.size == 299 and study.get("narrow", 0) == 7
  }
}

test "dropping the empty categories leaves the rest in order" {
  var rng = random.new(1)
  trimmed = grid_of(three_sites().without_empty_categories())
  expect trimmed.categories == ["a", "c", "d"] and trimmed.rows[1] == [1, 0, 2]

  (deep, _) = three_sites().even_depth(9, :drop, edit rng)
  soil = grid_of(deep.without_empty_categories())
  expect soil.samples == ["soil"] and soil.categories == ["c", "d"]
}

test "dropping the empty categories changes no count" (samples: List<List<Sighting>>, seed: u64) {
  var rng = random.new(seed)
  study = from_tables(tables_of(samples, 20)).thin(each(0.0, 0.3, 1.0), edit rng)
  whole = grid_of(study)
  held = List.filled_by(whole.categories.size, at => at).filter(at => whole.pooled()[at] > 0)
  expect grid_of(study.without_empty_categories()) == Grid {
    samples: whole.samples,
    categories: held.map(at => whole.categories[at]),
    rows: whole.rows.map(row => held.map(at => row[at])),
  }
}

test "a study's refusal says what was wrong" {
  (refusal, message) = each(
    (StudyRefusal.repeated_sample("gut"), "more than one sample is named gut"),
    (StudyRefusal.total_too_large, "the samples add up to more than 9223372036854775807"),
    (StudyRefusal.negative_depth(-1), "can't bring samples to a depth of -1"),
    (StudyRefusal.shallow_sample("skin", 3), "the sample skin is too shallow, with a depth of 3"),
  )

  expect "{refusal}" == message
}
