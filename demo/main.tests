import system { FakeLog, FakeStdout }

// This also shows when a change to the package would alter what a user's seed draws.
test "the demo's seed gives the same tables on every run" {
  var stdout = FakeStdout.new()
  code = with Console = edit stdout, Log = FakeLog.new() { main() }
  expect code == 0
  expect stdout.out.utf8_lossy().trim_end() == """
                              the             of          otter        zyzzyva        (total)
    corpus          6,000,000,000  2,990,000,000      9,999,600            400  9,000,000,000
    subsample         666,679,665    332,207,672      1,112,618             45  1,000,000,000
    thinned to 1%      60,000,234     29,901,724        100,299              7     90,002,264

    The parts of a split add back to the corpus.
    training        5,333,334,834  2,657,776,600      8,888,206            360  8,000,000,000
    held out          666,665,166    332,223,400      1,111,394             40  1,000,000,000

    Each rung of a ladder is drawn from the one above it.
    rung 1          1,333,342,960    664,436,785      2,220,165             90  2,000,000,000
    rung 2             66,664,469     33,225,506        110,022              3    100,000,000
    rung 3                666,445        332,453          1,102              0      1,000,000
    rung 4                    666            334              0              0          1,000

    A rung that's added later fits between its neighbors, which don't change.
    rung 1          1,333,342,960    664,436,785      2,220,165             90  2,000,000,000
    rung 2             66,664,469     33,225,506        110,022              3    100,000,000
    rung 3              6,666,711      3,322,356         10,933              0     10,000,000
    rung 4                666,445        332,453          1,102              0      1,000,000
    rung 5                    666            334              0              0          1,000
    """
}
