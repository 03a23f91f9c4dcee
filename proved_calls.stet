// Makes each of the package's generic calls with categories of Text, so that it gets proved.
//
// Add every new generic call here. Generic code is only proved for the types that it's called with,
// or for Int if nothing calls it. So a call that's missing here goes unproved for Text, which
// README.md promises, and `stet prove` still passes.
//
// These functions never run, and need no claims. Put a claim on the package's own function, where
// it's proved for all arguments. One here would miss any that an earlier line had refused.

part of proved

pub fn make_words(counts: Map<Text, Int>) { _ = from_map(counts) }

pub fn read_words(words: Tally<Text>, word: Text) {
  _ = (words.categories(), words.get(word), words.to_map())
}

pub fn draw_words(
  words: Tally<Text>,
  number: Int,
  sizes: [Int],
  rungs: [Tally<Text>],
  chance: F64,
  weights: [F64],
  edit rng: Rng,
) {
  _ = words.subsample(number, edit rng)
  _ = words.thin(chance, edit rng)
  _ = words.ladder(sizes, edit rng)
  _ = words.add_rung(rungs, number, edit rng)
  _ = words.split(sizes, edit rng)
  _ = words.split_evenly(number, edit rng)
  _ = words.split_by_weights(weights, edit rng)
}

pub fn make_study(tables: [(Text, Tally<Text>)]) { _ = from_tables(tables) }

pub fn read_study(study: Study<Text>, sample: Text, word: Text) {
  _ = (study.sample_names(), study.categories(), study.depth_of(sample), study.get(sample, word))
  _ = (study.table_of(sample), study.non_empty(sample), study.pooled())
  _ = study.without_empty_categories()
}

pub fn draw_from_study(
  study: Study<Text>,
  number: Int,
  if_shallow: IfShallow,
  chance: F64,
  weights: [F64],
  edit rng: Rng,
) {
  _ = study.even_depth(number, if_shallow, edit rng)
  _ = study.subsample(number, edit rng)
  _ = study.thin(chance, edit rng)
  _ = study.split_by_weights(weights, edit rng)
}
