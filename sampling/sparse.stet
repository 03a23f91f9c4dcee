// The samples of a study. Each keeps only its non-zero counts, and knows a category by its position
// among the study's.
//
// A study's arithmetic is here to keep it out of generic code, as user_release.stet explains.

part proofs/sparse

import random { Rng }
import ./count_lists { are_counts }
import ./subtotals

pub data Cell { position: Int, count: Int }

pub type Sample { pub readonly cells: List<Cell> }
  claim every cell in @cells { cell.position >= 0 and cell.count > 0 }
  claim are_in_order(@cells)
  claim depth_of(@cells) <= Int.max_value()

// Makes a sample that holds each count at its position. The positions can be in any order.
pub fn Sample.of(positions: [Int], counts: [Int]) -> Sample {
  proved require positions.size == counts.size, are_counts(counts)
  proved require every at, position in positions {
    position >= 0 and every earlier in 0..at { positions[earlier] != position }
  }

  claim result.depth() == counts.sum()
  claim every at, position in positions { result.units(position) == counts[at] }
  claim every position: Int { positions.has(position) or result.units(position) == 0 }

  var cells = List<Cell>()
  for at, count in counts {
    invariant depth_of(cells) == counts[..at].sum()
    invariant every cell in cells { cell.count > 0 and positions[..at].has(cell.position) }
    invariant every i, cell in cells {
      every j in 0..i { cells[j].position != cell.position }
    }

    invariant every done in 0..at { units_in(cells, positions[done]) == counts[done] }
    invariant every position: Int {
      positions[..at].has(position) or units_in(cells, position) == 0
    }

    if count > 0 { cells.push(Cell { position: positions[at], count }) }
  }

  cells.sort_by_int(cell => cell.position)
  Sample { cells }
}

pub fn Sample.get(self, position: Int) -> Int {
  claim result == @units(position)

  at = @cells.partition_point(cell => cell.position < position)
  if @cells.get(at) is some(cell) and cell.position == position { cell.count } else { 0 }
}

// Returns the sample's count of each of the categories, including the empty ones.
pub fn Sample.to_counts(self, categories: Size) -> List<Int> {
  proved require @fits(categories)
  claim result.size == categories and are_counts(result) and result.sum() == @depth()
  claim every position, count in result { count == @units(position) }

  var counts = List.filled(categories, 0)
  @add_to(edit counts)
  counts
}

// Returns how many units the samples hold between them, in each of the categories.
pub fn pool(samples: [Sample], categories: Size) -> List<Int> {
  proved require every sample in samples { sample.fits(categories) }
  proved require samples.sum(sample => sample.depth()) <= Int.max_value()
  claim result.size == categories and are_counts(result)
  claim result.sum() == samples.sum(sample => sample.depth())
  claim every position, count in result { count == samples.sum(sample => sample.units(position)) }

  var counts = List.filled(categories, 0)
  for done, sample in samples {
    invariant every position, count in counts {
      count == samples[..done].sum(each => each.units(position))
    }

    sample.add_to(edit counts)
  }

  counts
}

fn Sample.add_to(self, edit counts: [Int]) {
  proved require @fits(counts.size), every count in counts { count >= 0 }
  proved require counts.sum() + @depth() <= Int.max_value()
  claim counts.sum() == old counts.sum() + @depth()
  claim every position, count in counts { count == (old counts)[position] + @units(position) }

  proof each_cell_is_alone(@cells)
  for done, cell in @cells {
    invariant counts.sum() == old counts.sum() + depth_of(@cells[..done])
    invariant every position, count in counts {
      count >= 0 and count == (old counts)[position] + units_in(@cells[..done], position)
    }

    counts[cell.position] += cell.count
  }
}

// Renumbers the categories, leaving out those whose pooled count is 0.
pub fn close_gaps(samples: [Sample], pooled: [Int]) -> List<Sample> {
  proved require every sample in samples { sample.is_held_in(pooled) }
  claim result.size == samples.size
  claim every at, sample in samples { sample.closes_up_to(result[at], pooled) }

  var new_positions = List<Int>(), held = 0
  for at, count in pooled {
    invariant held == held_before(pooled, at) and new_positions.size == at
    invariant every done, moved in new_positions { moved == held_before(pooled, done) }

    new_positions.push(held)
    if count > 0 { held += 1 }
  }

  samples.map(sample => {
    proof each_cell_is_alone(sample.cells)
    proof held_positions_stay_in_order(pooled)
    closed = sample.renumbered(new_positions)
    prove sample.closes_up_to(closed, pooled)
    closed
  })
}

// Moves each cell to its category's new position. Those have to keep the cells in order.
fn Sample.renumbered(self, new_positions: [Int]) -> Sample {
  proved require @fits(new_positions.size), every position in new_positions { position >= 0 }
  proved require every cell in @cells { is_kept(new_positions, cell.position) }
  claim result.depth() == @depth()
  claim every position, moved in new_positions {
    not is_kept(new_positions, position) or result.units(moved) == @units(position)
  }

  claim every end: Int {
    if every cell in @cells { new_positions[cell.position] < end } { result.fits(end) }
  }

  Sample { cells: @cells.map(cell => Cell { ..cell, position: new_positions[cell.position] }) }
}

// Picks `size` of the sample's units, with every set of them equally likely.
pub fn Sample.pick(self, size: Int, edit rng: Rng) -> Sample {
  proved require 0 <= size <= @depth()
  claim result.depth() == size and result.is_within(self)

  @with_counts(@picks(size, edit rng))
}

// Picks each sample's size from it, and leaves it with the units that weren't picked.
pub fn take_out(edit samples: [Sample], sizes: [Int], edit rng: Rng) -> List<Sample> {
  proved require sizes.size == samples.size
  proved require every at, size in sizes { 0 <= size <= samples[at].depth() }
  claim result.size == sizes.size
  claim every at, taken in result {
    taken.depth() == sizes[at] and (old samples)[at].is_divided_into(taken, samples[at])
  }

  var taken = List<Sample>()
  for at, size in sizes { taken.push(samples[at].take_out(size, edit rng)) }

  taken
}

fn Sample.take_out(edit self, size: Int, edit rng: Rng) -> Sample {
  proved require 0 <= size <= @depth()
  claim result.depth() == size and (old self).is_divided_into(result, self)

  picked = @picks(size, edit rng)
  taken = @with_counts(picked)
  self = @with_counts(List.filled_by(@cells.size, at => @cells[at].count - picked[at]))
  taken
}

// Returns how many of `size` picks each cell gives.
fn Sample.picks(self, size: Int, edit rng: Rng) -> List<Int> {
  proved require 0 <= size <= @depth()
  claim result.sum() == size and @can_give(result)

  counts = @cells.map(cell => cell.count)
  prove are_counts(counts) and counts.sum() == @depth()
  (picked, _) = subtotals.pick(counts, subtotals.of(counts), counts.sum(), size, edit rng)
  picked
}

// Gives each cell a new count. The empty ones are left out, so that a small sample of a large one
// is as small and as quick as if a user had made it.
fn Sample.with_counts(self, counts: [Int]) -> Sample {
  proved require @can_give(counts)
  claim result.depth() == counts.sum()
  claim every at, cell in @cells { result.units(cell.position) == counts[at] }
  claim every position: Int { @units(position) > 0 or result.units(position) == 0 }

  var cells = List<Cell>()
  cells.reserve_exact(counts.count(count => count > 0))
  for at, cell in @cells {
    invariant depth_of(cells) == counts[..at].sum() <= depth_of(@cells[..at])
    invariant every kept in cells {
      kept.count > 0 and at > 0 and 0 <= kept.position <= @cells[at - 1].position
    }

    invariant every done in 0..at { units_in(cells, @cells[done].position) == counts[done] }
    invariant every position: Int {
      units_in(@cells[..at], position) > 0 or units_in(cells, position) == 0
    }

    if counts[at] > 0 { cells.push(Cell { ..cell, count: counts[at] }) }
  }

  Sample { cells }
}

// How many units the sample holds of the category at this position.
pub spec fn Sample.units(self, position: Int) -> Int {
  claim result >= 0

  units_in(@cells, position)
}

pub spec fn Sample.depth(self) -> Int {
  claim result >= 0

  depth_of(@cells)
}

// Whether all of its units are in the first so many categories.
pub spec fn Sample.fits(self, categories: Int) -> Bool {
  every position: Int { position < categories or @units(position) == 0 }
}

pub spec fn Sample.is_within(self, whole: Sample) -> Bool {
  every position: Int { @units(position) <= whole.units(position) }
}

pub spec fn Sample.is_divided_into(self, taken: Sample, rest: Sample) -> Bool {
  taken.depth() + rest.depth() == @depth() and every position: Int {
    taken.units(position) + rest.units(position) == @units(position)
  }
}

// Whether all of its units are in categories whose pooled count isn't 0.
pub spec fn Sample.is_held_in(self, pooled: [Int]) -> Bool {
  @fits(pooled.size) and every position, count in pooled { count > 0 or @units(position) == 0 }
}

// Whether `closed` has just this sample's units, at their positions among the non-empty categories.
pub spec fn Sample.closes_up_to(self, closed: Sample, pooled: [Int]) -> Bool {
  closed.depth() == @depth()
    and closed.fits(held_before(pooled, pooled.size))
    and every position, count in pooled {
      count <= 0 or closed.units(held_before(pooled, position)) == @units(position)
    }
}

// How many of the categories before this position aren't empty.
pub spec fn held_before(pooled: [Int], position: Int) -> Int {
  if 0 <= position <= pooled.size { pooled[..position].count(count => count > 0) } else { 0 }
}
