// Checks of what is drawn from a table. The scripts in test/ use them too, so this can't be a
// .tests file.

import tallies { Tally }

pub fn is_contained(part: Tally<Int>, whole: Tally<Int>) -> Bool {
  part.categories() == whole.categories()
    and whole.categories().all(at => 0 <= part.counts[at] <= whole.counts[at])
}

pub fn adds_back(parts: [Tally<Int>], whole: Tally<Int>) -> Bool {
  parts.all(part => is_contained(part, whole))
    and whole.categories().all(at => parts.sum(part => part.counts[at]) == whole.counts[at])
}
