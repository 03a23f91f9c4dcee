// Picks a fixed number of units from a list of counts, by descending a tree of subtotals.
//
// The root is all of the categories, and a node's children are its two halves. One hypergeometric
// draw says how many of a node's picks fall in each half, so n categories take at most n - 1 draws,
// and a half that gets no picks takes none.

import random { Rng }
import ./hypergeometric

// Picks `size` units, with every set of them equally likely, and returns how many each category
// gave.
pub fn pick(counts: [Int], size: Int, edit rng: Rng) -> List<Int> {
  proved require every count in counts { count >= 0 }
  proved require 0 <= size <= counts.sum() <= Int.max_value()
  claim result.sum() == size
  claim fits_in(result, counts)

  var picked = List<Int>()
  picked.reserve(counts.size)
  descend(running_totals(counts), 0, counts.size, size, edit picked, edit rng)
  picked
}

// Picks units as `pick` does, and removes them from the counts.
pub fn take_out(edit counts: List<Int>, size: Int, edit rng: Rng) -> List<Int> {
  proved require every count in counts { count >= 0 }
  proved require 0 <= size <= counts.sum() <= Int.max_value()
  claim result.sum() == size and fits_in(result, old counts)
  claim counts.size == old counts.size and counts.sum() == old counts.sum() - size
  claim every at, count in counts { count == (old counts)[at] - result[at] }

  picked = pick(counts, size, edit rng)
  for at, count in picked { counts[at] -= count }
  picked
}

// Returns the sum of the counts before each position, including the one past the end. This stands
// for the whole tree, since any node's subtotal is the difference of two of these.
fn running_totals(counts: [Int]) -> List<Int> {
  proved require every count in counts { count >= 0 }
  proved require counts.sum() <= Int.max_value()
  claim result.size == counts.size + 1 and rises_from_zero(result)
  claim result[counts.size] == counts.sum()
  claim every at, count in counts { result[at + 1] - result[at] == count }

  var totals: List<Int> = [0], total = 0
  totals.reserve(counts.size)
  for at, count in counts {
    invariant totals[at] == total and total == counts[..at].sum()

    total += count
    totals.push(total)
  }

  totals
}

// Shares `size` picks among the categories from `start` up to `end`, and appends their shares.
fn descend(totals: [Int], start: Int, end: Int, size: Int, edit picked: List<Int>, edit rng: Rng) {
  proved require picked.size == start <= end < totals.size and rises_from_zero(totals)
  proved require 0 <= size <= totals[end] - totals[start]
  proved require fits_between(picked, totals)
  claim picked.size == end and fits_between(picked, totals)
  claim picked.sum() == old picked.sum() + size
  decreases end - start

  if size == 0 {
    picked.grow_to(end, 0)
  } else if end - start <= 1 {
    picked.push(size)
  } else {
    middle = (start + end) / 2
    left = totals[middle] - totals[start]
    right = totals[end] - totals[middle]
    on_left = hypergeometric.draw(left, right, size, edit rng)
    descend(totals, start, middle, on_left, edit picked, edit rng)
    descend(totals, middle, end, size - on_left, edit picked, edit rng)
  }
}

spec fn rises_from_zero(totals: [Int]) -> Bool {
  totals.first() == 0 and every later in 0..totals.size {
    every earlier in 0..later { totals[earlier] <= totals[later] }
  }
}

// Whether each share so far fits in its category, as the running totals give it.
spec fn fits_between(picked: [Int], totals: [Int]) -> Bool {
  picked.size < totals.size
    and every at in 0..picked.size { 0 <= picked[at] <= totals[at + 1] - totals[at] }
}

// Whether `part` has a count for each of `whole`'s, from 0 up to that one.
pub spec fn fits_in(part: [Int], whole: [Int]) -> Bool {
  part.size == whole.size and every at in 0..whole.size { 0 <= part[at] <= whole[at] }
}
