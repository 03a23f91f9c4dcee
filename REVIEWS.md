# Reviews

## 2027-01-08, of 0a89a1d

No bug was found.

### For the owner to decide
README.md names both of these gaps. Each was tried, and could hurt a user.

1. **Reusing a ladder's seed for `add_rung` gives an unfair rung, with no warning.** README.md says to use a new seed. But its examples fix one, and the ticket's user, who comes back days later, may well run the same script again. In each of 100,000 trials, a ladder was drawn from a seed, and a rung was added by a new generator with that seed:

   | Table | Ladder | Added size | The new rung's first count | If it were fair |
   |-|-|-|-|-|
   | 5, 0, 3, 2 | 6 | 3 | has a mean of 1.74 | 1.5 |
   | 6 billion, 4 billion | 5 billion | 2.5 billion | has a standard deviation of 29,600 | 21,200 |
   | 6 billion, 4 billion | 2.5 billion | 5 billion | has a standard deviation of 5,900 | 24,500 |

   Is the warning in README.md enough?
2. **Too many parts end the caller's program.** `from_counts([5, 3]).split_evenly(1_000_000_000_000, edit rng)` isn't refused. The program stops with "The program ran out of memory" and exit code 102, past any `catch`. NOTES.md leaves the limit to the caller. Should it stay that way?

### What was tried
The calls were made from a separate project that added the package.

- **Fairness.** 3,000 random requests were each drawn 6,000 or 60,000 times, and compared with chances that were worked out separately in Python. They covered every draw of a table and a study, and ladders built by `add_rung` from saved counts. Tables had 2 to 130 categories and up to 2^63 - 1 units, with sizes near both ends, probabilities down to 2^-64, and weights near 1e308 and 1e-280. The 15,007 chi-squared scores were spread as chance would have them.
- **Edges.** Empty tables and samples, tied rungs, rungs in the wrong order, keeping the rungs after a refusal, and sizes whose sum overflows. NaN, infinity, -0 and 5e-324 as probabilities and weights. Names that are empty, hold a NUL or differ only in Unicode form. A map that had entries removed, and editing what `to_map()` returned. Each way to treat a shallow sample, at, below and above its depth.
- **Time.** A million categories of long texts, tuples, records, lists and multiples of 2^40, also lined up in the opposite order. A million parts, weights, rungs and samples. No step took 3 seconds.
- **Examples.** README.md's print what it says, and slow/release_a_user.sh passes.
- **Claims.** `stet prove --list-claims` marks those of a table's draws as "weak", saying that an empty or default result would meet them. In a scratch copy, `subsample`, `ladder` and the three splits were made to return one, and the prover refused all five.
