#!/bin/sh
# Adds the package to a new project, and releases a program that makes every kind of draw. A user's
# release can fail where ours passes, as user_release.stet explains.
# The program has claims too, which have to be proved from what the package makes public.
set -e

package=$(cd "$(dirname "$0")/.." && pwd)
scratch=$(mktemp -d)
trap 'rm -rf "$scratch"' EXIT
cd "$scratch"
stet new user tool empty
cd user
stet add "$package" local/tallies

cat > src/main.stet <<'END'
import random { Rng }
import local/tallies { IfShallow, Study, Tally }

data Gene { name: Text }

fn draw<Category: Key + Copy + Owned>(tally: Tally<Category>, edit rng: Rng) {
  var drawn = tally.add_rung(tally.ladder([3, 1], edit rng), 2, edit rng)
  drawn.push(tally.subsample(2, edit rng))
  drawn.push(tally.thin(0.5, edit rng))
  drawn.append(tally.split([tally.total], edit rng))
  drawn.append(tally.split_evenly(3, edit rng))
  drawn.append(tally.split_by_weights([1.0, 2.0], edit rng))
  for counts in drawn.map(Tally.to_map) { Console.print("{counts.values()}") }
  Console.print("{tally.categories().filter_map(category => tally.get(category))}")
}

fn draw_study<Category: Key + Copy + Owned>(tally: Tally<Category>, edit rng: Rng) {
  study = tallies.from_tables([("all", tally), ("one", tally.subsample(1, edit rng))])
  var drawn = study.split_by_weights([1.0, 2.0], edit rng)
  drawn.push(study.even_depth(2, :drop, edit rng).0.without_empty_categories())
  drawn.push(study.subsample(2, edit rng))
  drawn.push(study.thin(0.5, edit rng))
  for part in drawn {
    Console.print("{part.sample_names()} {part.pooled().counts}")
    Console.print("{part.categories().filter_map(category => part.get("all", category))}")
    if part.table_of("all") is some(all) { Console.print("{all.counts}") }
    if part.non_empty("all") is some(entries) { Console.print("{entries.size}") }
  }
}

fn rarefy(study: Study<Gene>, edit rng: Rng) -> Study<Gene> {
  claim succeeds and result.is_within(study)
  claim succeeds and every name in result.sample_names() { result.depths.get(name) == 10 }

  study.even_depth(10, :drop, edit rng).0
}

fn hold_out(genes: Tally<Gene>, edit rng: Rng) -> List<Tally<Gene>> {
  claim succeeds and result.size == 2 and genes.is_sum_of(result)

  genes.split_by_weights([8.0, 2.0], edit rng)
}

fn add_half(genes: Tally<Gene>, rungs: [Tally<Gene>], edit rng: Rng) -> List<Tally<Gene>> {
  claim succeeds == genes.has_ladder(rungs)
  claim if succeeds { result.size == rungs.size + 1 and genes.has_ladder(result) }

  genes.add_rung(rungs, genes.total / 2, edit rng)
}

fn poll(votes: Map<Text, Int>, size: Int, edit rng: Rng) -> Map<Text, Int> {
  claim never panics except ["deep recursion"]
  claim if succeeds { result.keys() == votes.keys() and result.values().sum() == size }

  tallies.from_map(votes).subsample(size, edit rng).to_map()
}

// Each call has a case of its own, so that one's refusal can't hide another's panic.
pub type Call =
  | from_map(Map<Text, Int>)
  | from_counts(List<Int>)
  | look_up(Text)
  | subsample(Int)
  | thin(F64)
  | ladder(List<Int>)
  | add_rung(List<Tally<Text>>, Int)
  | split(List<Int>)
  | split_evenly(Int)
  | split_by_weights(List<F64>)

pub fn make(call: Call, words: Tally<Text>, edit rng: Rng) {
  claim never panics except ["deep recursion"]

  match call {
    :from_map(counts) => _ = tallies.from_map(counts)
    :from_counts(counts) => _ = tallies.from_counts(counts)
    :look_up(word) => _ = (words.categories(), words.get(word), words.to_map())
    :subsample(size) => _ = words.subsample(size, edit rng)
    :thin(probability) => _ = words.thin(probability, edit rng)
    :ladder(sizes) => _ = words.ladder(sizes, edit rng)
    :add_rung(rungs, size) => _ = words.add_rung(rungs, size, edit rng)
    :split(sizes) => _ = words.split(sizes, edit rng)
    :split_evenly(parts) => _ = words.split_evenly(parts, edit rng)
    :split_by_weights(weights) => _ = words.split_by_weights(weights, edit rng)
  }
}

pub type StudyCall =
  | from_tables(List<(Text, Tally<Text>)>)
  | look_up(Text, Text)
  | without_empty_categories
  | even_depth(Int, IfShallow)
  | subsample(Int)
  | thin(F64)
  | split_by_weights(List<F64>)

pub fn make_of_study(call: StudyCall, study: Study<Text>, edit rng: Rng) {
  claim never panics except ["deep recursion"]

  match call {
    :from_tables(tables) => _ = tallies.from_tables(tables)
    :look_up(sample, word) => {
      _ = (study.sample_names(), study.categories(), study.depth_of(sample), study.get(sample, word))
      _ = (study.table_of(sample), study.non_empty(sample), study.pooled())
    }
    :without_empty_categories => _ = study.without_empty_categories()
    :even_depth(depth, if_shallow) => _ = study.even_depth(depth, if_shallow, edit rng)
    :subsample(size) => _ = study.subsample(size, edit rng)
    :thin(probability) => _ = study.thin(probability, edit rng)
    :split_by_weights(weights) => _ = study.split_by_weights(weights, edit rng)
  }
}

fn votes_of(yes: u8, no: u8) -> Map<Text, Int> {
  var votes = Map<Text, Int>()
  votes["yes"] = yes
  votes["no"] = no
  votes
}

pub proof fn tables_that_were_made_separately_can_be_compared() {
  spec whole = tallies.from_map(votes_of(9, 7))
  spec (a, b) = (tallies.from_map(votes_of(4, 3)), tallies.from_map(votes_of(5, 4)))

  claim a.is_within(whole) and whole.is_sum_of([a, b])
  claim not whole.is_within(a) and not whole.is_sum_of([a, a])
}

fn main() {
  var rng = random.new(1)
  genes = tallies.from_map(Map.of_pairs([(Gene { name: "TP53" }, 50)]))
  draw(tallies.from_counts([4, 0, 9]), edit rng)
  draw(tallies.from_map(poll(votes_of(9, 7), 10, edit rng)), edit rng)
  draw(hold_out(genes, edit rng)[0], edit rng)
  draw(add_half(genes, [genes], edit rng)[1], edit rng)
  draw_study(genes, edit rng)
  draw_study(tallies.from_map(votes_of(9, 7)), edit rng)
  draw(rarefy(tallies.from_tables([("liver", genes)]), edit rng).pooled(), edit rng)
}
END

stet release
out/main
