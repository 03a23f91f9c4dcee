// The samples of a study. Each keeps only its non-zero counts, and knows a category by its position
// among the study's.
//
// The indexes and sums of a study are here and not in generic code, where a user's release couldn't
// prove their guards.

import random { Rng }
import ./subtotals

pub data Cell { position: Int, count: Int }

// The cells are in order of position, and none is empty.
pub type Sample { pub readonly cells: List<Cell> }

// Makes a sample that holds each count at its position. The positions can be in any order.
pub fn Sample.of(positions: [Int], counts: [Int]) -> Sample {
  var cells = List<Cell>()
  for at, count in counts {
    if count > 0 { cells.push(Cell { position: positions[at], count }) }
  }

  cells.sort_by_int(cell => cell.position)
  Sample { cells }
}

pub fn Sample.get(self, position: Int) -> Int {
  at = @cells.partition_point(cell => cell.position < position)
  if @cells.get(at) is some(cell) and cell.position == position { cell.count } else { 0 }
}

// Returns how many units the samples hold between them, in each of the categories.
pub fn pool(samples: [Sample], categories: Size) -> List<Int> {
  var counts = List.filled(categories, 0)
  for sample in samples { sample.add_to(edit counts) }
  counts
}

fn Sample.add_to(self, edit counts: [Int]) {
  for cell in @cells { counts[cell.position] += cell.count }
}

// Moves each cell to its category's new position. Those have to keep the cells in order.
pub fn Sample.renumbered(self, new_positions: [Int]) -> Sample {
  Sample { cells: @cells.map(cell => Cell { ..cell, position: new_positions[cell.position] }) }
}

// Picks `size` of the sample's units, with every set of them equally likely.
pub fn Sample.pick(self, size: Int, edit rng: Rng) -> Sample {
  @with_counts(@picks(size, edit rng))
}

// Picks each sample's size from it, and leaves it with the units that weren't picked.
pub fn take_out(edit samples: [Sample], sizes: [Int], edit rng: Rng) -> List<Sample> {
  var taken = List<Sample>()
  for at, size in sizes { taken.push(samples[at].take_out(size, edit rng)) }
  taken
}

fn Sample.take_out(edit self, size: Int, edit rng: Rng) -> Sample {
  picked = @picks(size, edit rng)
  taken = @with_counts(picked)
  self = @with_counts(List.filled_by(@cells.size, at => @cells[at].count - picked[at]))
  taken
}

// Returns how many of `size` picks each cell gives.
fn Sample.picks(self, size: Int, edit rng: Rng) -> List<Int> {
  counts = @cells.map(cell => cell.count)
  (picked, _) = subtotals.pick(counts, subtotals.of(counts), counts.sum(), size, edit rng)
  picked
}

// Gives each cell a new count. The empty ones are left out, so that a small sample of a large one
// is as small and as quick as if a user had made it.
fn Sample.with_counts(self, counts: [Int]) -> Sample {
  var cells = List<Cell>()
  cells.reserve_exact(counts.count(count => count > 0))
  for at, cell in @cells {
    if counts[at] > 0 { cells.push(Cell { ..cell, count: counts[at] }) }
  }

  Sample { cells }
}
