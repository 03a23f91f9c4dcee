// A number costs a caller nothing to write, so no call may run out of memory for a huge one. A test
// only gets a little memory, and doesn't pass if it needs more.

import random { Rng }
import tallies { Tally }

// Every call that takes a number.
type Call = subsample | ladder | add_rung | split | split_evenly | subsample_study | even_depth

// Returns how many tables or studies the call gave.
fn Call.make(self, whole: Tally<Int>, number: Int, edit rng: Rng) -> Int {
  study = tallies.from_tables([("all", whole)])
  match self {
    :subsample => [whole.subsample(number, edit rng)].size
    :ladder => whole.ladder([number], edit rng).size
    :add_rung => whole.add_rung([], number, edit rng).size
    :split => whole.split([number, whole.total - number], edit rng).size
    :split_evenly => whole.split_evenly(number, edit rng).size
    :subsample_study => [study.subsample(number, edit rng)].size
    :even_depth => [study.even_depth(number, :refuse, edit rng).0].size
  }
}

test "a huge number gets a small answer, or a refusal that uses no random numbers" {
  var rng = random.new(1)
  counts = each(List<Int>(), [5, 3], [1 << 62, (1 << 62) - 1])
  (call, number) = (each(Call.all), Int.max_value() >> each(0..40))
  results = call.make(tallies.from_counts(counts), number, edit rng) catch _ {
    expect rng.stand_in() == random.new(1).stand_in()
    return
  }

  expect results <= 2
}
