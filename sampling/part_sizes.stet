// Decides how many units each part of a split gets.

// Returns sizes that differ by at most one, with the larger ones first.
pub fn even(units: Int, parts: Int) -> List<Int> {
  require units >= 0, parts >= 1
  claim result.size == parts and result.sum() == units
  claim every size in result { units / parts <= size <= units / parts + 1 }

  List.filled_by(parts, at => units / parts + Int(at < units % parts))
}
