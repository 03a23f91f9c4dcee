// Studies for the tests, and a slow model of one, which keeps every sample's count of every
// category.

import tallies { Study, Tally }
import ./inputs { Amount }

pub type Tables = List<(Text, Tally<Text>)>

pub fn tally_of(counts: [(Text, Int)]) -> Tally<Text> { tallies.from_map(Map.of_pairs(counts)) }

pub fn three_sites() -> Study<Text> {
  tallies.from_tables([
    ("gut", tally_of([("a", 5), ("b", 0), ("c", 3)])),
    ("skin", tally_of([("d", 2), ("a", 1)])),
    ("soil", tally_of([("c", 4), ("e", 0), ("d", 6)])),
  ])
}

// With so few categories, generated samples often share some, in different orders.
pub type Species = ant | bee | cod | doe | eel | fox
pub data Sighting { species: Species, amount: Amount }

// Returns a table for each list of sightings. They add up to at most `limit`.
pub fn tables_of(samples: [List<Sighting>], limit: Int) -> Tables {
  var tables = Tables(), room = limit
  for at, sightings in samples {
    var counts = Map<Text, Int>()
    for sighting in sightings {
      count = sighting.amount.up_to(room)
      counts.get_or_insert(sighting.species.name, 0) += count
      room -= count
    }

    tables.push(("site {at}", tallies.from_map(counts)))
  }

  tables
}

// There's a row for each sample, with a count for each category.
pub data Grid { samples: List<Text>, categories: List<Text>, rows: List<List<Int>> }

pub fn Grid.of(tables: Tables) -> Grid {
  var categories = List<Text>()
  for (_, tally) in tables {
    for category in tally.categories() { categories.push_unique(category) }
  }

  rows = tables.map(((_, tally)) => categories.map(category => tally.get(category) else 0))
  Grid { samples: tables.map(((name, _)) => name), categories, rows }
}

pub fn Grid.pooled(self) -> List<Int> {
  List.filled_by(@categories.size, at => @rows.sum(row => row[at]))
}

// Whether each sample is one of `whole`'s, with the same categories and no more of any.
pub fn Grid.is_within(self, whole: Grid) -> Bool {
  @categories == whole.categories and @samples.size.all_below(at => {
    whole.samples.find(@samples[at]) is some(row)
      and @categories.size.all_below(column => 0 <= @rows[at][column] <= whole.rows[row][column])
  })
}

// Returns every sample's count of every category, one sample after another.
pub fn counts_of(study: Study<Text>) -> List<Int> {
  study.sample_names().flat_map(name => (study.table_of(name) else panic("it's there")).counts)
}

// Returns what a study holds. Every other way to read it has to agree.
pub fn grid_of(study: Study<Text>) -> Grid {
  (samples, categories) = (study.sample_names(), study.categories())
  rows = samples.map(name => {
    categories.map(category => study.get(name, category) else panic("both are in the study"))
  })

  for at, name in samples {
    expect study.table_of(name) is some(tally) and is_table_of(tally, categories, rows[at])
    expect study.depth_of(name) == rows[at].sum()
    entries = List.filled_by(categories.size, column => (categories[column], rows[at][column]))
    expect study.non_empty(name) == entries.filter(((_, count)) => count != 0)
  }

  grid = Grid { samples, categories, rows }
  expect is_table_of(study.depths, samples, rows.map(row => row.sum()))
  expect is_table_of(study.pooled(), categories, grid.pooled())
  expect study.total == grid.pooled().sum()
  grid
}

fn is_table_of(tally: Tally<Text>, categories: [Text], counts: [Int]) -> Bool {
  tally.categories() == categories and tally.counts == counts and tally.total == counts.sum()
}
