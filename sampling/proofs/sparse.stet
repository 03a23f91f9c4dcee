part of sparse

spec fn units_in(cells: [Cell], position: Int) -> Int {
  cells.sum(cell => if cell.position == position { cell.count } else { 0 })
}

spec fn depth_of(cells: [Cell]) -> Int { cells.sum(cell => cell.count) }

spec fn are_in_order(cells: [Cell]) -> Bool {
  every at, cell in cells {
    every earlier in 0..at { cells[earlier].position < cell.position }
  }
}

// Whether there's a count for each cell, from 0 up to that cell's.
spec fn Sample.can_give(self, counts: [Int]) -> Bool {
  counts.size == @cells.size and every at, count in counts { 0 <= count <= @cells[at].count }
}

// Whether a category's new position is below those of all the later ones.
spec fn is_kept(new_positions: [Int], position: Int) -> Bool {
  0 <= position < new_positions.size and every later in position + 1..new_positions.size {
    new_positions[position] < new_positions[later]
  }
}

// A category's units are all in one cell, if it has any.
pub proof fn each_cell_is_alone(cells: [Cell]) {
  require are_in_order(cells)
  claim every cell in cells { units_in(cells, cell.position) == cell.count }
  claim every position: Int {
    units_in(cells, position) == 0 or any cell in cells { cell.position == position }
  }
}

proof fn held_positions_stay_in_order(pooled: [Int]) {
  claim every position, count in pooled {
    count <= 0 or every later in position + 1..=pooled.size {
      held_before(pooled, position) < held_before(pooled, later)
    }
  }
}
