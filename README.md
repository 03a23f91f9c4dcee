# tallies

A Stet package that subsamples, thins and splits tables of counts, such as words, votes or genes. It never lists the units, so its time depends on the number of categories even when they hold billions.

Add it to your project with `stet add PATH/TO/THIS/FOLDER local/tallies`, and then:

```stet
import random
import local/tallies

fn main() {
  var counts = Map<Text, Int>()
  counts["the"] = 6_000_000_000
  counts["otter"] = 10_000_000
  corpus = tallies.from_map(counts)

  // A fixed seed repeats the draws. For new ones, use Random.bytes(8).load_le64(0).
  var rng = random.new(2027)
  sample = corpus.subsample(1_000_000_000, edit rng)
  for word, count in sample.to_map() { Console.print("{word}: {count}") }
}
```

demo/main.stet shows more. Build and run it with `stet build demo/main.stet -o tmp/demo && tmp/demo`.

## Calls

`from_map(counts)` makes a `Tally` whose categories are the map's keys, and `from_counts([4, 0, 9])` one whose categories are 0, 1, 2. The total may be anything up to 2^63 - 1. Read one by `.total`, `.counts`, `categories()`, `get(category)` or `to_map()`, and compare two by `to_map()`.

| Call | What it returns |
|-|-|
| `subsample(size, edit rng)` | Exactly `size` units, picked without replacement. |
| `thin(probability, edit rng)` | The units that are kept, when each is kept with this probability. |
| `split(sizes, edit rng)` | Parts of exactly these sizes, which have to add up to the total. |
| `split_evenly(parts, edit rng)` | That many parts, whose sizes differ by at most one. |
| `split_by_weights(weights, edit rng)` | A part for each weight, such as `[0.8, 0.2]`. Each unit goes to one by chance, so the sizes vary. |
| `ladder(sizes, edit rng)` | A subsample of each size, largest first, each drawn from the one above it. |

A draw leaves the original alone, and its tables have all of the original's categories, in the same order. A negative count, or a request that can't be met, fails with a `Refusal` that says why. The generator is `random`'s, which isn't for draws that have to be unpredictable.

## Speed

A subsample descends a tree of subtotals, with one hypergeometric draw at each node. Thinning and splitting by weights first settle their sizes by binomial draws. A draw takes a few tries at any size.

bench/main.stet gave these times on one core, for a million categories. Each part or rung costs about as much as a subsample, and takes just over 8 bytes for each category.

| Units in the table | Subsample half | Subsample 1,000 | Split in 5 |
|-|-:|-:|-:|
| 14 million | 21 ms | under 1 ms | 75 ms |
| 14 billion | 25 ms | under 1 ms | 109 ms |
| 8.6 billion billion | 59 ms | under 1 ms | 268 ms |

bench/jobs.stet times three whole jobs. Run it with `stet build bench/jobs.stet -o tmp/jobs && tmp/jobs words genes votes`.

| Job | Time | Peak memory |
|-|-:|-:|
| 135 tables drawn from one of 2 million words | 2.5 s | 465 MB |
| 1,000 maps of 30,000 genes, each subsampled and read back | 0.9 s | 3 MB |
| 5 million polls of 1,000 votes for 8 candidates | 0.9 s | under 1 MB |

`from_map` copies no names if you don't use the map again, and `to_map()` copies none if no other table still shares them and you don't use this one again.

## What's proved

These hold for every table and every seed, whenever a call returns. The proofs are checked for categories of Text, and other types run the same code.

- The parts of a split add back to the original in every category. `split` gives the sizes that were asked for, and those of `split_evenly` differ by at most one.
- A subsample, and each rung of a ladder, has exactly its size.
- No draw takes more than a category holds, or gives a negative count.
- Each rung of a ladder is contained in the one above it.
- A table or a request is refused exactly when it's invalid.
- No index is out of range, and no sum of counts overflows.

## What's only tested

- **Fairness.** Every kind of draw is compared with a model that lists every way to deal a small table's units. Larger draws, up to 2^63 - 1 units, are compared with exact chances or a bell curve. Chances are worked out in 64-bit floats, so they're subject to rounding.
- **Time.** A draw tries until it succeeds, so it isn't proved to end. Tests limit the random numbers that a call uses for each category.
- **That the shortcuts change no draw.** Most tries are settled by quick bounds, whose limits were found by measuring. The bounds are checked against exact chances, and whole draws are compared with a plain version's, from the same seed.
- That `to_map()` and `categories()` copy a table faithfully, and that a weight of 0 gives an empty part.

Four assumptions about floats, in sampling/binomial.stet and sampling/part_sizes.stet, are checked at run time, and would panic if they were wrong. Nothing limits the number of parts or rungs, so too many can use up the memory.
