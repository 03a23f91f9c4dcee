// The terms that claims use for any list of counts.

// Whether none is negative, and their sum fits in an Int.
pub spec fn are_counts(counts: [Int]) -> Bool {
  (every count in counts { count >= 0 }) and counts.sum() <= Int.max_value()
}

// Whether `part` has a count for each of `whole`'s, from 0 up to that one.
pub spec fn fits_in(part: [Int], whole: [Int]) -> Bool {
  part.size == whole.size and every at in 0..whole.size { 0 <= part[at] <= whole[at] }
}

// Whether `rest` is what each of `whole`'s counts leaves when `part`'s is taken from it.
pub spec fn is_difference(rest: [Int], whole: [Int], part: [Int]) -> Bool {
  rest.size == whole.size
    and rest.size == part.size
    and every at in 0..rest.size { rest[at] == whole[at] - part[at] }
}
