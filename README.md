# tallies

A Stet package that subsamples, thins and splits tables of counts, such as words, votes or genes. It never lists the units, so its time depends on the number of categories even when they hold billions.

Add it to your project with `stet add PATH/TO/THIS/FOLDER local/tallies`, and then:

```stet
import random
import local/tallies

fn main() {
  var counts = Map<Text, Int>()
  counts["the"] = 6_000_000_000
  counts["otter"] = 10_000_000
  corpus = tallies.from_map(counts)

  // A fixed seed repeats the draws. For new ones, use Random.bytes(8).load_le64(0).
  var rng = random.new(2027)
  sample = corpus.subsample(1_000_000_000, edit rng)
  for word, count in sample.to_map() { Console.print("{word}: {count}") }
}
```

demo/main.stet shows more. Build and run it with `stet build demo/main.stet -o tmp/demo && tmp/demo`.

## Calls

`from_map(counts)` makes a `Tally` whose categories are the map's keys, and `from_counts([4, 0, 9])` one whose categories are 0, 1, 2. The total may be anything up to 2^63 - 1. Read one by `.total`, `.counts`, `categories()`, `get(category)` or `to_map()`, and compare two by `to_map()`.

| Call | What it returns |
|-|-|
| `subsample(size, edit rng)` | Exactly `size` units, picked without replacement. |
| `thin(probability, edit rng)` | The units that are kept, when each is kept with this probability. |
| `split(sizes, edit rng)` | Parts of exactly these sizes, which have to add up to the total. |
| `split_evenly(parts, edit rng)` | That many parts, whose sizes differ by at most one. |
| `split_by_weights(weights, edit rng)` | A part for each weight, such as `[0.8, 0.2]`. Each unit goes to one by chance, so the sizes vary. |
| `ladder(sizes, edit rng)` | A subsample of each size, largest first, each drawn from the one above it. |

A draw leaves the original alone, and its tables have all of the original's categories, in the same order. A negative count, or a request that can't be met, fails with a `Refusal` that says why. The generator is `random`'s, which isn't for draws that have to be unpredictable.

## Speed

A subsample descends a tree of subtotals, with one hypergeometric draw at each node. Thinning and splitting by weights first settle their sizes by binomial draws. A draw takes a few tries at any size.

bench/main.stet gave these times on one core, for a million categories. Each part or rung costs about as much as a subsample, and takes just over 8 bytes for each category.

| Units in the table | Subsample half | Subsample 1,000 | Split in 5 |
|-|-:|-:|-:|
| 14 million | 21 ms | under 1 ms | 75 ms |
| 14 billion | 25 ms | under 1 ms | 109 ms |
| 8.6 billion billion | 59 ms | under 1 ms | 268 ms |

bench/jobs.stet times three whole jobs. Run it with `stet build bench/jobs.stet -o tmp/jobs && tmp/jobs words genes votes`.

| Job | Time | Peak memory |
|-|-:|-:|
| 135 tables drawn from one of 2 million words | 2.5 s | 465 MB |
| 1,000 maps of 30,000 genes, each subsampled and read back | 0.9 s | 3 MB |
| 5 million polls of 1,000 votes for 8 candidates | 0.9 s | under 1 MB |

`from_map` copies no names if you don't use the map again, and `to_map()` copies none if no other table still shares them and you don't use this one again. In a server's request, a pool task or an isolated task, `to_map()` may copy them anyway.

## What's proved

These hold for every table and every seed, whenever a call returns.

- The parts of a split add back to the original in every category. `split` gives the sizes that were asked for, those of `split_evenly` differ by at most one with the larger ones first, and a weight of 0 gives an empty part.
- A subsample, and each rung of a ladder, has exactly its size.
- No draw takes more than a category holds, or gives a negative count.
- Each rung of a ladder is contained in the one above it.
- A table has the categories and counts that it was made from, in their order, and a drawn table has its original's categories. `to_map()`, `categories()` and `get` give exactly what a table has.
- A table or a request is refused exactly when it's invalid, and a refusal uses no random numbers.
- Each table that's drawn takes at most two hypergeometric draws for each category, however many units they hold. A thinning adds at most one binomial draw, and a split by weights one for each weight. Nothing else takes numbers from the generator.
- No call panics, whatever its arguments.

For claims of your own, `part.is_within(whole)` and `whole.is_sum_of(parts)` compare just the categories, in order, and their counts. The tables needn't have been drawn from one another. A function that calls the package can `claim never panics except ["deep recursion"]`, but a file that says `must not panic` can't use it.

Where the proofs stop:

- They're checked for categories of Text. Other types run the same code.
- A hypergeometric or binomial draw tries until it succeeds, so it isn't proved to end, and no proof limits a call's time.
- They don't cover running out of stack or memory. Each recursion halves a list, so it stays shallow. Nothing limits the number of parts or rungs, so asking for too many isn't refused, and ends the program when its memory runs out.

## What's only tested

- **Fairness.** Every kind of draw is compared with a model that lists every way to deal a small table's units. Larger draws, up to 2^63 - 1 units, are compared with exact chances or a bell curve. The chance that's given to each count is checked directly too, against exact ratios or, in the widest peaks, Stirling's series. Chances are worked out in 64-bit floats, so they're subject to rounding.
- **That the shortcuts change no draw.** Most tries are settled by quick bounds. Their limits are derived by hand for wide peaks, in sampling/squeeze.stet, and otherwise measured. They're checked against exact chances up to a mean of 10 billion, past which they aren't used, and by tries that are aimed at the close cases.
- **That a seed keeps its draws.** Every kind of draw is compared with a plain version, which shares only its logarithms with the package, and with digests of what the first release drew.
- **Time.** Tests limit the average tries of a draw, and the random numbers that a call uses for each category. test/time.stet times every kind of draw on six patterns of counts, up to the largest, and fails if one takes 40 times as long as it does on small counts.
- **That a program which imports the package can be released,** with claims of its own. test/release_a_user.sh releases one.
- Which `Refusal` an invalid request gets, and its message.
