# tallies

This Stet package draws at random from tables of counts, such as words, votes or genes. Use it to take a subsample of a table, thin it, split it into parts, or make a ladder of ever smaller subsamples. It never lists the units that a table counts, so its time depends on the number of categories even when they hold billions. It also lines up many tables as a [study](#studies), and brings them to one depth.

It's [proved](#whats-proved) that a draw has the size that you asked for, that it never takes more than a category holds, and that a split's parts add back. That draws are fair and quick is [only tested](#whats-only-tested).

## A first subsample

Make a project, and add the package to it.

```sh
stet new words tool empty
cd words
stet add PATH/TO/THIS/FOLDER local/tallies
```

Save this program as src/main.stet. It draws a billion words from a corpus of about six billion.

```stet
import random
import local/tallies

fn main() {
  var counts = Map<Text, Int>()
  counts["the"] = 6_000_000_000
  counts["otter"] = 10_000_000
  corpus = tallies.from_map(counts)

  // A fixed seed repeats the draws. For new ones, use Random.bytes(8).load_le64(0).
  var rng = random.new(2027)
  sample = corpus.subsample(1_000_000_000, edit rng)
  for word, count in sample.to_map() { Console.print("{word}: {count}") }
}
```

Run it with `stet run src/main.stet`, and it prints this:

```text
the: 998334268
otter: 1665732
```

That program is demo/first.stet in this folder, and demo/main.stet shows more of the calls. To run one here, use `stet run demo/main.stet`.

## Calls

`from_map(counts)` makes a `Tally` whose categories are the map's keys, and `from_counts([4, 0, 9])` one whose categories are 0, 1, 2. The total may be anything up to 2^63 - 1. Read one by `.total`, `.counts`, `categories()`, `get(category)` or `to_map()`, and compare two by `to_map()`.

| Call | What it returns |
|-|-|
| `subsample(size, edit rng)` | Exactly `size` units, picked without replacement. |
| `thin(probability, edit rng)` | The units that are kept, when each is kept with this probability. |
| `split(sizes, edit rng)` | Parts of exactly these sizes, which have to add up to the total. |
| `split_evenly(parts, edit rng)` | That many parts, whose sizes differ by at most one. More than 10,000,000 are refused. |
| `split_by_weights(weights, edit rng)` | A part for each weight, such as `[0.8, 0.2]`. Each unit goes to one by chance, so the sizes vary. |
| `ladder(sizes, edit rng)` | A subsample of each size, largest first, each drawn from the one above it. |
| `add_rung(rungs, size, edit rng)` | A ladder of this table, with [one more rung](#adding-a-rung) of exactly `size` units. |

A draw leaves the original alone, and its tables have all of the original's categories, in the same order. A negative count, or a request that can't be met, fails with a `Refusal` that says why. A seed keeps its draws from version to version, with [one past exception](#adding-a-rung). The generator is `random`'s, which isn't for draws that have to be unpredictable.

**To draw from a saved result, use a seed that it wasn't drawn with.** The same seed would repeat its random numbers, and the new draw wouldn't be fair. That goes for every draw from a table or a study, except `add_rung`.

## Adding a rung

`add_rung` gives a learning curve one more point, and leaves the rungs that you have as they are.

```stet
var rungs = corpus.ladder([2_000_000_000, 1_000_000], edit rng)
rungs = corpus.add_rung(rungs, 10_000_000, edit rng)
Console.print("{rungs.map(rung => rung.total)}")  // [2000000000, 10000000, 1000000]
```

The new rung goes at its place by size, after any of the same size. It's contained in the rung above it, and contains the one below. The result is as likely as a ladder that was drawn with all of its sizes at once. The ladder may have no rungs yet, and the size may be anything from 0 to the original's total. Any other fails with a `Refusal`, as a subsample's does.

The original and the rungs may be made afresh from saved counts, so save the empty categories too, and keep their order. Each rung has to have the original's categories, in order, and no more of any than the table above it. Otherwise the call fails with a `BadRung`, whose `position` is that of the first rung at fault, counting from 0.

The ladder is fair whether your generator is carried on, is new, or starts again from the seed that drew any of the rungs. The same table, rungs, size and generator state give the same answer.

**The draws of an added rung have changed once,** to make that so. A seed adds a different rung than it did in the first version of `add_rung`, and one at the bottom is no longer what `ladder` would have drawn next. The call also leaves the generator in a different state, so draws that carry on from it differ too. The new draws are kept from now on, and rungs that you saved can still be added to.

## Studies

A `Study` holds many named samples, which each have a few of the categories. This program, demo/study.stet, makes one, brings it to an even depth, drops its empty categories, splits it and reads the parts.

```stet
import random
import local/tallies { Study, Tally }

fn species(counts: [(Text, Int)]) -> Tally<Text> { tallies.from_map(Map.of_pairs(counts)) }

fn show(title: Str, study: Study<Text>) {
  Console.print("{title}: {study.categories().join(", ")}")
  for sample in study.sample_names() {
    counts = study.non_empty(sample) else panic("the study has its own samples")
    Console.print("  {sample}: {counts.map(((name, count)) => "{count} {name}").join(", ")}")
  }
}

fn main() {
  study = tallies.from_tables([
    ("pond", species([("newt", 5000), ("heron", 0), ("frog", 3000)])),
    ("ditch", species([("vole", 20), ("newt", 10)])),
    ("marsh", species([("frog", 4000), ("snipe", 6000)])),
  ])

  show("As counted", study)

  var rng = random.new(2027)
  (even, shallow) = study.even_depth(1000, :drop, edit rng)
  Console.print("Too shallow: {shallow.join(", ")}")

  parts = even.without_empty_categories().split_by_weights([4.0, 1.0], edit rng)
  show("Training", parts[0])
  show("Held out", parts[1])
  Console.print("Held out in all: {parts[1].pooled().counts}")
}
```

```text
As counted: newt, heron, frog, vole, snipe
  pond: 5000 newt, 3000 frog
  ditch: 10 newt, 20 vole
  marsh: 4000 frog, 6000 snipe
Too shallow: ditch
Training: newt, frog, snipe
  pond: 481 newt, 321 frog
  marsh: 323 frog, 475 snipe
Held out: newt, frog, snipe
  pond: 121 newt, 77 frog
  marsh: 92 frog, 110 snipe
Held out in all: [121, 169, 110]
```

`from_tables` takes a name and a table for each sample, in order. It matches categories by name, and the study has them all, even empty ones, in the order that they first appear. A sample holds 0 of any that its table lacked. A repeated name, or a grand total above 2^63 - 1, fails with a `StudyRefusal`.

| To read | Call |
|-|-|
| The names, in order | `sample_names()`, `categories()` |
| The grand total | `.total` |
| A sample's total, which is its depth | `depth_of(sample)`, or `.depths` for a table of them all |
| One count | `get(sample, category)` |
| A sample as a table, with all of the study's categories | `table_of(sample)` |
| Just a sample's non-empty categories and their counts, in the study's order | `non_empty(sample)` |
| A table that adds up all of the samples | `pooled()` |

An unknown sample or category gives none. Like a table, a study has no `==`, so compare two by their names and each sample's `non_empty`.

| Call | What it returns |
|-|-|
| `even_depth(depth, if_shallow, edit rng)` | A study whose samples are each subsampled to exactly `depth`, independently, and the names of the shallow samples, in order. |
| `subsample(size, edit rng)`, `thin(probability, edit rng)`, `split_by_weights(weights, edit rng)` | Studies that are drawn as if all of the units were one table's, so depths vary. These have a table's rules, and fail with its `Refusal`. |
| `without_empty_categories()` | The study without the categories that no sample has a unit of. |

A sample is shallow if it has fewer units than `depth`, and `if_shallow` says what happens then. `:refuse` fails with a `StudyRefusal` that gives the first shallow sample and its depth, `:drop` leaves the sample out, and `:keep` keeps it whole. A negative depth is always refused.

A draw leaves the original alone, and keeps all of its categories and samples in order, even empty ones, except for the shallow samples that were dropped.

## Speed

A subsample descends a tree of subtotals, with one hypergeometric draw at each node. Thinning and splitting by weights first settle their sizes by binomial draws. A draw takes a few tries at any size.

bench/main.stet gave these times on one core, for a million categories. Each part or rung costs about as much as a subsample, and takes just over 8 bytes for each category.

| Units in the table | Subsample half | Subsample 1,000 | Split in 5 |
|-|-:|-:|-:|
| 14 million | 21 ms | under 1 ms | 75 ms |
| 14 billion | 25 ms | under 1 ms | 109 ms |
| 8.6 billion billion | 59 ms | under 1 ms | 268 ms |

`add_rung` reads each rung's categories once to check them, hashes the counts above and below the new one, and then makes one draw. With ten saved rungs of a million categories, it takes 0.1 to 0.2 s.

bench/jobs.stet times three whole jobs. Run it with `stet build bench/jobs.stet -o tmp/jobs && tmp/jobs words genes votes`.

| Job | Time | Peak memory |
|-|-:|-:|
| 135 tables drawn from one of 2 million words | 2.5 s | 465 MB |
| 1,000 maps of 30,000 genes, each subsampled and read back | 0.9 s | 3 MB |
| 5 million polls of 1,000 votes for 8 candidates | 0.9 s | under 1 MB |

`from_map` copies no names if you don't use the map again, and `to_map()` copies none if no other table still shares them and you don't use this one again. In a server's request, a pool task or an isolated task, `to_map()` may copy them anyway. `from_map` frees the map's spare room, so a table costs the same to draw from and read back whatever its map once held.

A study keeps only its non-zero counts, at 16 bytes each, and shares its categories with the studies that are drawn from it. So its memory, and the time for each study that's drawn, grow with its samples plus its categories plus its non-zero counts. `non_empty` costs only as much as it returns, while `table_of` has to fill in every category. test/large_study.stet makes 5,000 tables, each with 500 of 200,000 categories, and takes them through the steps of the program above in about a second and 410 MB, with the input.

## What's proved

These hold for every table and every seed, whenever a call returns.

- The parts of a split add back to the original in every category. `split` gives the sizes that were asked for, those of `split_evenly` differ by at most one with the larger ones first, and a weight of 0 gives an empty part.
- A subsample, and each rung of a ladder, has exactly its size.
- No draw takes more than a category holds, or gives a negative count.
- Each rung of a ladder is contained in the one above it.
- `add_rung` keeps your rungs unchanged and in order, and puts the new one after all that are at least as large. The new rung has exactly its size, and the result is still a ladder of the original.
- For a size from 0 to the total, `add_rung` accepts any ladder of the original, whether it was drawn or made from saved counts. A `BadRung` gives the first rung at fault.
- A table has the categories and counts that it was made from, in their order, and a drawn table has its original's categories. `to_map()`, `categories()` and `get` give exactly what a table has.
- A table or a request is refused exactly when it's invalid, or asks for an even split into more than 10,000,000 parts, and a refusal uses no random numbers.
- However many units there are, a call makes at most two hypergeometric draws for each category, times the number of tables that it draws. A thinning adds at most one binomial draw, and a split by weights one for each weight. `add_rung` takes exactly one number from your generator, to seed one of its own. Nothing else takes numbers from yours.
- No call panics, whatever its arguments.

These hold for every study.

- A study has its tables' names in their order, their categories in order of first appearance, and exactly their counts. The depths, the total, `table_of`, `non_empty` and `pooled` all agree with `get`.
- A draw keeps the categories, and never takes more than a sample holds of one. A subsample, a thinning and each part of a split keep all of the samples, in order.
- A subsample has exactly its size. A split's parts add back in every sample and category, and a weight of 0 gives an empty part.
- After an even depth, every sample that wasn't shallow has exactly that depth. Exactly the shallow ones are reported, in order. They're left out if they were to be dropped, and keep their depth if they were to be kept.
- `without_empty_categories` drops exactly the categories that no sample has a unit of, and the rest keep their order and counts.
- A study or a request is refused exactly when it's invalid, or has a shallow sample that was to be refused, and a refusal uses no random numbers.
- No call panics, whatever its arguments.

For claims of your own, `part.is_within(whole)` and `whole.is_sum_of(parts)` compare just the categories, in order, and their counts. The tables needn't have been drawn from one another. `whole.has_ladder(rungs)` says that each rung is within the table above it.

Studies have `is_within` and `is_sum_of` too, which compare sample by sample. A study is within another even if it has lost samples, or has them in another order. To rule that out, claim `whole.has_part(part)`.

A function that calls the package can `claim never panics except ["deep recursion"]`, but a file that says `must not panic` can't use it.

### Where the proofs stop

- They don't say that a draw is fair, or that a thinning or a split by weights gives about the share that you asked for. That's only tested, as is the cost of a study's draws.
- They're checked for categories of Text. Other types run the same code.
- A hypergeometric or binomial draw tries until it succeeds, so it isn't proved to end, and no proof limits a call's time.
- They don't cover running out of stack or memory. Each recursion halves a list, so it stays shallow. Parts and rungs have to fit in memory, or the program ends. That goes for an even split within its limit too: 10,000,000 parts of just two categories take about 900 MB. A list of sizes or weights has no limit, for a table or a study.

## What's only tested

### Draws are fair

- Every kind of draw from a small table or study is compared with a model that lists every way to deal its units. That includes the independence of an even depth's samples. It also includes ladders whose rungs are added in every order, with the generator carried on, new or started again from an earlier rung's seed.
- Larger draws, up to 2^63 - 1 units, are compared with exact chances or a bell curve.
- The chance that's given to each count is checked directly, against exact ratios or, in the widest peaks, Stirling's series. Chances are worked out in 64-bit floats, so they're subject to rounding.

### A seed keeps its draws

- Every kind of draw is compared with a plain version, which shares only its logarithms with the package. It's also compared with digests of what it drew in the first version that had it, or for `add_rung`, when its draws changed.
- The shortcuts that settle most tries change no draw. Their limits are derived by hand for wide peaks, in sampling/squeeze.stet, and otherwise measured. They're checked against exact chances up to a mean of 10 billion, past which they aren't used, and by tries that are aimed at the close cases.

### Time and memory stay small

- Huge counts don't slow a draw down. Tests limit the average tries of a draw, and the random numbers that a call uses for each category. test/time.stet times every kind of draw on six patterns of counts, up to the largest, and fails if one takes 40 times as long as it does on small counts.
- A huge request doesn't use up memory. Every call that takes a size, a depth or a number of parts is tried on a small table with ones from 2^24 - 1 up, and has to answer or refuse within a test's memory. test/most_parts.stet makes 10,000,000 parts.
- A table costs no more if its map was once large. test/once_large_map.stet draws from small tables whose maps once had room for 2 million words. It fails if reading back 100,000 draws takes 2 seconds, or keeping 200 takes 300 MB.
- Adding a rung is quick. test/large_ladder.stet fails if adding one to ten rungs of a million categories takes 2 seconds.
- A study's cost doesn't grow with samples times categories. test/large_study.stet fails if its job takes 10 seconds or 1 GB. test/study_cost.stet puts a time limit on 300,000 samples of 900,000 categories with the largest total, and on reading a few units that were drawn from a million categories.

### A refusal gives the right reason

Tests check which `Refusal` or `StudyRefusal` an invalid request gets, and each one's message. That includes which shallow sample is named, and whether `add_rung` reports a bad size or a `BadRung`.

### Your program can be released

slow/release_a_user.sh releases a program that imports the package and has claims of its own.

## Where things are

The calls are in tallies.stet and its parts ladder.stet and study.stet, each with its claims. proved.stet proves the rules that take several calls to state. A new call has to be added to proved_calls.stet, and has to follow the rules at the top of user_release.stet.

A call checks its request, and then goes down through sampling/.

1. It settles the size of each table that it draws. A thinning asks binomial.stet for that, and an even or weighted split asks part_sizes.stet. An added rung gets its generator from rung_seeds.stet, and a study draws each sample through sparse.stet.
2. subtotals.stet descends the upper levels of the tree, and blocks.stet the lowest ones.
3. At each node, quick.stet draws how many of the picks fall on the left. It settles most tries by squeeze.stet or heights.stet.
4. Huge means and doubtful tries go on to hypergeometric.stet. Like binomial.stet, that draws by rejection.stet and logarithms.stet.

The tests are in three folders, apart from each module's own, which are in the .tests file beside it.

- tests/ checks the answers of the public calls, and `stet test` runs it. Its inputs, checks and slow models are in tests/support/.
- test/ has scripts that are built as real programs, to try the largest inputs and to measure time and memory. `stet test --scripts` runs those too.
- slow/ has the script that releases a user's program. It can take two minutes, so nothing runs it for you. Run it by hand after any change to generic code.
