// Picks a fixed number of units from a list of counts, by descending a tree of subtotals.
//
// The root is all of the categories, and a node's children are its two halves. One hypergeometric
// draw says how many of a node's picks fall in each half, so n categories take at most n - 1 draws,
// and a half that gets no picks takes none.

import random { Rng }
import ./hypergeometric

// Picks `size` units, with every set of them equally likely, and returns how many each category
// gave.
pub fn pick(counts: [Int], size: Int, edit rng: Rng) -> List<Int> {
  proved require every count in counts { count >= 0 }
  proved require 0 <= size <= counts.sum() <= Int.max_value()
  claim result.sum() == size
  claim fits_in(result, counts)

  var picked = List<Int>()
  picked.reserve(counts.size)
  descend(running_totals(counts), counts.size, size, edit picked, edit rng)
  picked
}

// Picks units as `pick` does, and removes them from the counts.
pub fn take_out(edit counts: List<Int>, size: Int, edit rng: Rng) -> List<Int> {
  proved require every count in counts { count >= 0 }
  proved require 0 <= size <= counts.sum() <= Int.max_value()
  claim result.sum() == size and fits_in(result, old counts)
  claim counts.size == old counts.size and counts.sum() == old counts.sum() - size
  claim every at, count in counts { count == (old counts)[at] - result[at] }

  picked = pick(counts, size, edit rng)
  for at, count in picked { counts[at] -= count }
  picked
}

// Returns the sum of the counts before each position, including the one past the end. This stands
// for the whole tree, since any node's subtotal is the difference of two of these.
fn running_totals(counts: [Int]) -> List<Int> {
  var totals: List<Int> = [0], total = 0
  totals.reserve(counts.size)
  for count in counts {
    total += count
    totals.push(total)
  }

  totals
}

// Shares `size` picks among the categories from `picked.size` up to `end`, and appends their
// shares.
fn descend(totals: [Int], end: Int, size: Int, edit picked: List<Int>, edit rng: Rng) {
  start = picked.size
  if size == 0 {
    picked.grow_to(end, 0)
  } else if end - start == 1 {
    picked.push(size)
  } else {
    middle = (start + end) / 2
    left = totals[middle] - totals[start]
    right = totals[end] - totals[middle]
    on_left = hypergeometric.draw(left, right, size, edit rng)
    descend(totals, middle, on_left, edit picked, edit rng)
    descend(totals, end, size - on_left, edit picked, edit rng)
  }
}

// Whether `part` has a count for each of `whole`'s, from 0 up to that one.
pub spec fn fits_in(part: [Int], whole: [Int]) -> Bool {
  part.size == whole.size and every at in 0..whole.size { 0 <= part[at] <= whole[at] }
}
