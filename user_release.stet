// What generic code has to do so that a program that imports the package can be released.
//
// A user's release proves the guards of generic code again, for its own type of category, and
// without the claims on Tally and Study. If a guard needs one of those, their release is rejected.
// So in a generic function, which includes every method of Tally and Study:
//
// - Don't index by a position that only a claim keeps in range. Use a lookup from this file, or add
//   one that tests the position and panics. The claims against panics show that it never does.
// - Leave arithmetic that could overflow to a function that isn't generic, such as `units_left` or
//   those of sampling/sparse.stet.
// - Give each helper that it calls a `proved require`, since a plain `require` is a guard too.
// - If a guard relies on a helper's result, have the helper claim just that bound, as `place_for`
//   does. A longer claim that implies it isn't used.
//
// `stet prove` and `stet test` can both pass after a slip, and only slow/release_a_user.sh would
// notice it. Run that after any change to generic code, and add each new call to its program.

part of tallies

fn count_at(counts: [Int], at: Int) -> Int { counts.get(at) else panic("every name has a count") }

// Returns the sample with this name, or none if the study has no such sample.
fn Study.find(self, sample: Str) -> read Sample? {
  at = try @depths.names.position(sample)
  if at >= @samples.size { panic("every name has a sample") }
  @samples[at]
}

fn Study.category_at(self, position: Int) -> read Category {
  if not (0 <= position < @names.size) { panic("every position has a category") }
  @names.key_at(position)
}

fn units_left(total: Int, taken: Int) -> Int {
  proved require 0 <= taken <= total

  total - taken
}
