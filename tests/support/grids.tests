// A slow model of a study, which keeps every sample's count of every category, and the ways to read
// a real one's counts.

import tallies { Study, Tally }
import ./inputs { Tables }

// There's a row for each sample, with a count for each category.
pub data Grid { samples: List<Text>, categories: List<Text>, rows: List<List<Int>> }

pub fn Grid.of(tables: Tables) -> Grid {
  var categories = List<Text>()
  for (_, tally) in tables {
    for category in tally.categories() { categories.push_unique(category) }
  }

  rows = tables.map(((_, tally)) => categories.map(category => tally.get(category) else 0))
  Grid { samples: tables.map(((name, _)) => name), categories, rows }
}

pub fn Grid.pooled(self) -> List<Int> {
  List.filled_by(@categories.size, at => @rows.sum(row => row[at]))
}

// Whether each sample is one of `whole`'s, with the same categories and no more of any.
pub fn Grid.is_within(self, whole: Grid) -> Bool {
  @categories == whole.categories and @samples.size.all_below(at => {
    whole.samples.find(@samples[at]) is some(row)
      and @categories.size.all_below(column => 0 <= @rows[at][column] <= whole.rows[row][column])
  })
}

// Returns each sample's count of every category.
pub fn rows_of(study: Study<Text>) -> List<List<Int>> {
  study.sample_names().map(name => (study.table_of(name) else panic("it's there")).counts)
}

// Returns the rows one after another, as if they were one table's counts.
pub fn counts_of(study: Study<Text>) -> List<Int> { rows_of(study).join([]) }

// Returns what a study holds. Every other way to read it has to agree.
pub fn grid_of(study: Study<Text>) -> Grid {
  (samples, categories) = (study.sample_names(), study.categories())
  rows = samples.map(name => {
    categories.map(category => study.get(name, category) else panic("both are in the study"))
  })

  for at, name in samples {
    expect study.table_of(name) is some(tally) and is_table_of(tally, categories, rows[at])
    expect study.depth_of(name) == rows[at].sum()
    entries = List.filled_by(categories.size, column => (categories[column], rows[at][column]))
    expect study.non_empty(name) == entries.filter(((_, count)) => count != 0)
  }

  grid = Grid { samples, categories, rows }
  expect is_table_of(study.depths, samples, rows.map(row => row.sum()))
  expect is_table_of(study.pooled(), categories, grid.pooled())
  expect study.total == grid.pooled().sum()
  grid
}

fn is_table_of(tally: Tally<Text>, categories: [Text], counts: [Int]) -> Bool {
  tally.categories() == categories and tally.counts == counts and tally.total == counts.sum()
}
