// The samples of a study. Each keeps only its non-zero counts, and knows a category by its position
// among the study's.
//
// The indexes and sums of a study are here and not in generic code, where a user's release couldn't
// prove their guards.

pub data Cell { position: Int, count: Int }

// The cells are in order of position, and none is empty.
pub type Sample { pub readonly cells: List<Cell> }

// Makes a sample that holds each count at its position. The positions can be in any order.
pub fn Sample.of(positions: [Int], counts: [Int]) -> Sample {
  var cells = List<Cell>()
  for at, count in counts {
    if count > 0 { cells.push(Cell { position: positions[at], count }) }
  }

  cells.sort_by_int(cell => cell.position)
  Sample { cells }
}

pub fn Sample.get(self, position: Int) -> Int {
  at = @cells.partition_point(cell => cell.position < position)
  if @cells.get(at) is some(cell) and cell.position == position { cell.count } else { 0 }
}

// Returns how many units the samples hold between them, in each of the categories.
pub fn pool(samples: [Sample], categories: Size) -> List<Int> {
  var counts = List.filled(categories, 0)
  for sample in samples { sample.add_to(edit counts) }
  counts
}

fn Sample.add_to(self, edit counts: [Int]) {
  for cell in @cells { counts[cell.position] += cell.count }
}
