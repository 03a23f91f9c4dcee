// Times three jobs as a caller would write them. Name the ones to run: words, genes or votes.
//
// Each prints a digest of its answers, so that two builds can be compared. Times go to the log, and
// leave out making the maps that a job starts from.

import random { Rng }
import tallies { Tally }

type Job = words | genes | votes

data UnknownJob { name: Text }

type Digest { value: u64 = 0 }

fn Digest.add(edit self, count: Int) { @value = @value.rotate_left(5) +% u64.wrap(count) }

fn Digest.add_tally(edit self, tally: Tally<Text>) {
  for count in tally.counts { @add(count) }
}

fn Digest.add_tallies(edit self, tables: [Tally<Text>]) {
  for tally in tables { @add_tally(tally) }
}

fn Digest.add_map(edit self, counts: Map<Text, Int>) {
  for name, count in counts { @add(name.size + count) }
}

fn timed<T: Owned, E>(name: Str, work: fn() -> T fails E) -> T fails E {
  start = Clock.monotonic()
  answer = work()
  log_time(name, Clock.monotonic() - start)
  answer
}

fn log_time(name: Str, spent: Duration) { Log.line("{name}: {spent.ms()} ms") }

// Two million words in no order, whose counts fall as 1 / rank and add up to about 15 billion.
fn word_counts(edit rng: Rng) -> Map<Text, Int> {
  var ranks = List.filled_by(2_000_000, at => at + 1), counts = Map<Text, Int>()
  rng.shuffle(edit ranks)
  for rank in ranks { counts["word{rank}"] = 1_000_000_000 / rank }
  counts
}

fn words(edit digest: Digest, edit rng: Rng) {
  counts = word_counts(edit rng)
  start = Clock.monotonic()
  corpus = tallies.from_map(counts)
  log_time("make the table", Clock.monotonic() - start)

  halvings = List.filled_by(20, rung => corpus.total >> (rung + 1))
  timed("half as a map", () => digest.add_map(corpus.subsample(halvings[0], edit rng).to_map()))
  timed("thin to 1%", () => digest.add_tally(corpus.thin(0.01, edit rng)))
  timed("split 8:1:1", () => digest.add_tallies(corpus.split_by_weights([8.0, 1.0, 1.0], edit rng)))
  timed("split in 10", () => digest.add_tallies(corpus.split_evenly(10, edit rng)))
  timed("ladder of 20", () => digest.add_tallies(corpus.ladder(halvings, edit rng)))
  timed("100 of 10,000", () => {
    for _ in 0..100 { digest.add_tally(corpus.subsample(10_000, edit rng)) }
  })

  log_time("words", Clock.monotonic() - start)
}

// Returns the usual reads of 30,000 genes in no order, which add up to 30 million. Two in five have
// none, and the rest are log-normal, from single reads to millions.
fn gene_levels(edit rng: Rng) -> List<F64> {
  var levels = List.filled_by(30_000, at => {
    if at % 5 < 2 { 0.0 } else { (2.8 * rng.normal()).exp() }
  })

  rng.shuffle(edit levels)
  scale = 30e6 / levels.sum()
  levels.map(level => level * scale)
}

fn gene_counts(levels: [F64], edit rng: Rng) -> Map<Text, Int> {
  var counts = Map<Text, Int>()
  for at, level in levels {
    counts["ENSG{at.zero_pad(11)}"] = (level * (0.75 + rng.float() / 2.0)).ceil().to_int_clamped()
  }

  counts
}

fn genes(edit digest: Digest, edit rng: Rng) {
  levels = gene_levels(edit rng)
  var spent = 0s
  for _ in 0..1000 {
    counts = gene_counts(levels, edit rng)
    start = Clock.monotonic()
    digest.add_map(tallies.from_map(counts).subsample(10_000_000, edit rng).to_map())
    spent += Clock.monotonic() - start
  }

  log_time("genes", spent)
}

fn votes(edit digest: Digest, edit rng: Rng) {
  counts = Map<Text, Int>.of_pairs([
    ("Alder", 81_000_000),
    ("Birch", 74_000_000),
    ("Cedar", 3_500_000),
    ("Elm", 1_100_000),
    ("Hazel", 350_000),
    ("Larch", 60_000),
    ("Maple", 5000),
    ("Rowan", 300),
  ])

  timed("votes", () => {
    election = tallies.from_map(counts)
    for _ in 0..5_000_000 { digest.add_tally(election.subsample(1000, edit rng)) }
  })
}

fn main() {
  for name in Env.args() {
    var digest = Digest {}, rng = random.new(1)
    job = Job.from_name(name) else fail UnknownJob { name: Str(name) }
    match job {
      :words => words(edit digest, edit rng)
      :genes => genes(edit digest, edit rng)
      :votes => votes(edit digest, edit rng)
    }

    Console.print("{job.name} {digest.value.hex(16)}")
  }
}
