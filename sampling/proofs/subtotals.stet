part of subtotals

// Whether the node holds `size` units, and nothing has been picked from it yet.
spec fn Node.can_give(self, size: Int, picked: [Int]) -> Bool {
  are_counts(@counts)
    and @total == @counts.sum()
    and 0 <= size <= @total
    and picked.size <= @start
    and @start + @counts.size <= 1 << 56
}

// Whether the node has given `size` units that it holds, and left the earlier categories alone.
spec fn Node.has_given(self, size: Int, earlier: [Int], picked: [Int]) -> Bool {
  @shares(picked).sum() == size
    and fits_in(@shares(picked), @counts)
    and picked.size <= @start + @counts.size
    and every at in 0..@start { share_at(picked, at) == share_at(earlier, at) }
}

spec fn share_at(picked: [Int], at: Int) -> Int {
  if 0 <= at < picked.size { picked[at] } else { 0 }
}

spec fn shares_from(picked: [Int], start: Int, width: Int) -> [Int] {
  claim result.size == max(width, 0)
  claim every at in 0..width { result[at] == share_at(picked, start + at) }

  range_list(0, width).map(at => share_at(picked, start + at))
}

spec fn Node.shares(self, picked: [Int]) -> [Int] { shares_from(picked, @start, @counts.size) }

spec fn Node.left_shares(self, picked: [Int]) -> [Int] {
  shares_from(picked, @start, @counts.size / 2)
}

spec fn Node.right_shares(self, picked: [Int]) -> [Int] {
  shares_from(picked, @start + @counts.size / 2, @counts.size - @counts.size / 2)
}

proof fn halves_join(node: Node, picked: [Int]) {
  claim node.shares(picked)[..node.counts.size / 2] == node.left_shares(picked)
  claim node.shares(picked)[node.counts.size / 2..] == node.right_shares(picked)
  claim node.shares(picked).sum()
    == node.left_shares(picked).sum() + node.right_shares(picked).sum()
}

proof fn zeros_add_up(subtotals: [Int], counts: [Int]) {
  require every n in subtotals { n == 0 }
  require every n in counts { n == 0 }
  claim add_up_to(subtotals, counts) and counts.sum() == 0
  decreases subtotals.size

  (middle, fork) = (counts.size / 2, subtotals.size / 2 + 1)
  if subtotals.size > 0 {
    zeros_add_up(subtotals[1..fork], counts[..middle])
    zeros_add_up(subtotals[fork..], counts[middle..])
  }
}

proof fn subtotals_are_not_negative(subtotals: [Int], counts: [Int]) {
  require add_up_to(subtotals, counts), every n in counts { n >= 0 }
  claim every n in subtotals { n >= 0 }
  decreases subtotals.size

  (middle, fork) = (counts.size / 2, subtotals.size / 2 + 1)
  if subtotals.size > 0 {
    subtotals_are_not_negative(subtotals[1..fork], counts[..middle])
    subtotals_are_not_negative(subtotals[fork..], counts[middle..])
  }
}

proof fn sum_of_difference(rest: [Int], whole: [Int], part: [Int]) {
  require is_difference(rest, whole, part)
  claim rest.sum() == whole.sum() - part.sum()
}

proof fn differences_add_up(
  rest_subtotals: [Int],
  rest: [Int],
  whole_subtotals: [Int],
  whole: [Int],
  part_subtotals: [Int],
  part: [Int],
) {
  require is_difference(rest, whole, part),
    is_difference(rest_subtotals, whole_subtotals, part_subtotals)
  require add_up_to(whole_subtotals, whole), add_up_to(part_subtotals, part)
  claim add_up_to(rest_subtotals, rest)
  decreases rest_subtotals.size

  (middle, fork) = (rest.size / 2, rest_subtotals.size / 2 + 1)
  if rest_subtotals.size > 0 {
    sum_of_difference(rest[..middle], whole[..middle], part[..middle])
    differences_add_up(
      rest_subtotals[1..fork],
      rest[..middle],
      whole_subtotals[1..fork],
      whole[..middle],
      part_subtotals[1..fork],
      part[..middle],
    )
    differences_add_up(
      rest_subtotals[fork..],
      rest[middle..],
      whole_subtotals[fork..],
      whole[middle..],
      part_subtotals[fork..],
      part[middle..],
    )
  }
}
