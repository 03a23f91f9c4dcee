# Reviews

## 2027-01-08, a second review, of 0253058

One bug was found, in time and memory. No draw was wrong or unfair. The first review's two questions for the owner, below, still stand.

### The bug
**Reading back a small table takes minutes and gigabytes if the map that it came from was once large.** This caller counts 2 million words, removes the rare ones, and polls the 8 that are left:

```stet
import random
import local/tallies

fn main() {
  var words = Map<Text, Int>()
  for i in 0..2_000_000 { words["w{i}"] = if i < 8 { 1_000_000 } else { 1 } }
  for i in 8..2_000_000 { words.swap_remove("w{i}") }
  common = tallies.from_map(words)

  var rng = random.new(1), sum = 0
  for _ in 0..100_000 { sum += common.subsample(1000, edit rng).to_map()["w0"] }
  Console.print("{sum}")
}
```

- **What's right.** The polls should take about 0.07 s, as they do when the same 8 words and counts are put in a new map. SPEC.md says that time depends on the number of categories, and README.md gives 0.9 s for 5 million polls of 8 candidates.
- **What it did.** Built by `stet build`, it printed the right sum, 12510508, after 173 s. Memory suffers too. With 100 words left, keeping the `to_map()` of 200 subsamples took 3.4 GB, against 2 MB from a new map.
- **Other inputs.** The same happens with a large map that's emptied by `clear()` and refilled, and with 100 words in one that had `reserve(2_000_000)`. It doesn't after `retain`, `filter` or `shrink_to_fit`, or when the draws are read by `get`. The version at dc1edad, before the tuning, makes 1,000 of these polls in 5 ms, where this one takes 2 s.

### What was tried
The calls were made from a separate project that added the package.

- **A seed's draws, in other builds.** 100,000 random tables of up to 700 categories, with totals up to near 2^63, were each subsampled, thinned, made into a ladder, and split evenly and by weights. A digest of the draws and the generator was the same in plain, `--dev`, `--min` and `--no-avx512` builds, and at dc1edad. The first 20,000 matched as JavaScript and as Wasm too.
- **Fairness where the method changes.** 39 requests were each drawn 100 million times, and compared with chances that were worked out in Python. They included both sides of 24 units, of a variance of 2 and of a mean of 10 billion, and consecutive seeds. Ten more counted the picks in a scattered third of 65 to 100,000 categories, for a subsample, a split's last part and a study. All 49 fitted.
- **Sharing.** 40,000 jobs that drew from one table and one study gave the same answers on several threads as on one. Draws worked in `tasks.map` and `tasks.isolated`. Editing a map after `from_map` or `to_map()` changed no table.
- **Results as input.** A ladder's own rung as the original for `add_rung`, rungs that were saved as JSON and read back, and studies made from a study's `table_of` and `depths`.
- **Other categories.** Optionals, variants, records, Chars, Bools, Durations and i128s, in ladders and studies.
- **Time.** bench/ runs as fast as it did before `add_rung`. A ladder of 200,000 categories grew to 100 rungs, one at a time, in 4 s. A study with 1.2 million non-zero counts was split in 100 in 7 s.

## 2027-01-08, of 0a89a1d

No bug was found.

### For the owner to decide
README.md names both of these gaps. Each was tried, and could hurt a user.

1. **Reusing a ladder's seed for `add_rung` gives an unfair rung, with no warning.** README.md says to use a new seed. But its examples fix one, and the ticket's user, who comes back days later, may well run the same script again. In each of 100,000 trials, a ladder was drawn from a seed, and a rung was added by a new generator with that seed:

   | Table | Ladder | Added size | The new rung's first count | If it were fair |
   |-|-|-|-|-|
   | 5, 0, 3, 2 | 6 | 3 | has a mean of 1.74 | 1.5 |
   | 6 billion, 4 billion | 5 billion | 2.5 billion | has a standard deviation of 29,600 | 21,200 |
   | 6 billion, 4 billion | 2.5 billion | 5 billion | has a standard deviation of 5,900 | 24,500 |

   Is the warning in README.md enough?
2. **Too many parts end the caller's program.** `from_counts([5, 3]).split_evenly(1_000_000_000_000, edit rng)` isn't refused. The program stops with "The program ran out of memory" and exit code 102, past any `catch`. NOTES.md leaves the limit to the caller. Should it stay that way?

### What was tried
The calls were made from a separate project that added the package.

- **Fairness.** 3,000 random requests were each drawn 6,000 or 60,000 times, and compared with chances that were worked out separately in Python. They covered every draw of a table and a study, and ladders built by `add_rung` from saved counts. Tables had 2 to 130 categories and up to 2^63 - 1 units, with sizes near both ends, probabilities down to 2^-64, and weights near 1e308 and 1e-280. The 15,007 chi-squared scores were spread as chance would have them.
- **Edges.** Empty tables and samples, tied rungs, rungs in the wrong order, keeping the rungs after a refusal, and sizes whose sum overflows. NaN, infinity, -0 and 5e-324 as probabilities and weights. Names that are empty, hold a NUL or differ only in Unicode form. A map that had entries removed, and editing what `to_map()` returned. Each way to treat a shallow sample, at, below and above its depth.
- **Time.** A million categories of long texts, tuples, records, lists and multiples of 2^40, also lined up in the opposite order. A million parts, weights, rungs and samples. No step took 3 seconds.
- **Examples.** README.md's print what it says, and slow/release_a_user.sh passes.
- **Claims.** `stet prove --list-claims` marks those of a table's draws as "weak", saying that an empty or default result would meet them. In a scratch copy, `subsample`, `ladder` and the three splits were made to return one, and the prover refused all five.
