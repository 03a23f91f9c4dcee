// The package's rules as a user sees them: from the map that goes in to the counts that `get` finds
// by name. This file is only here for its proofs, and the package's users can't import it.

part proved_calls

import random { Rng }
import ./tallies { IfShallow, Study, Tally, from_map, from_tables, is_table }

pub fn look_up(counts: Map<Text, Int>, word: Text) -> Int? {
  claim if succeeds { result == counts.get(word) }

  from_map(counts).get(word)
}

pub proof fn a_map_comes_back_as_it_went_in(counts: Map<Text, Int>) {
  require is_table(counts.values())
  claim from_map(counts).to_map().entry_list() == counts.entry_list()
}

pub proof fn every_way_to_read_a_word_agrees(words: Tally<Text>, word: Text) {
  claim words.to_map().get(word) == words.get(word)
  claim words.categories().has(word) == (words.get(word) is not none)
}

pub proof fn parts_add_back_for_each_word(parts: [Tally<Text>], whole: Tally<Text>, word: Text) {
  require whole.is_sum_of(parts)
  claim parts.sum(part => part.get(word) else 0) == (whole.get(word) else 0)
}

pub proof fn a_draw_never_has_more_of_a_word(part: Tally<Text>, whole: Tally<Text>, word: Text) {
  require part.is_within(whole)
  claim if whole.get(word) is some(held) {
    part.get(word) is some(taken) and 0 <= taken <= held
  } else {
    part.get(word) is none
  }
}

// What `is_within` and `is_sum_of` mean, in terms of the maps that the tables were made from. These
// go both ways, so that neither can come to ask for less, or for more.
pub proof fn what_is_within_means(part: Map<Text, Int>, whole: Map<Text, Int>) {
  require is_table(part.values()), is_table(whole.values())
  claim from_map(part).is_within(from_map(whole))
    == (part.keys() == whole.keys()
      and every at, count in whole.values() { part.values()[at] <= count })
}

pub proof fn what_is_sum_of_means(a: Map<Text, Int>, b: Map<Text, Int>, whole: Map<Text, Int>) {
  require is_table(a.values()), is_table(b.values())
  require is_table(whole.values())
  claim from_map(whole).is_sum_of([from_map(a), from_map(b)])
    == (a.keys() == whole.keys()
      and b.keys() == whole.keys()
      and every at, count in whole.values() { a.values()[at] + b.values()[at] == count })
}

// Whatever `ladder` draws can be added to.
pub fn add_to_drawn_ladder(words: Tally<Text>, sizes: [Int], size: Int, edit rng: Rng) {
  claim if 0 <= size <= words.total { succeeds }

  rungs = words.ladder(sizes, edit rng) catch _ { return }
  _ = words.add_rung(rungs, size, edit rng)
}

// What a study's `is_within`, `is_sum_of` and `holds_any` mean, for the counts that `get` finds.
pub proof fn a_draw_never_has_more_in_a_sample(
  part: Study<Text>,
  whole: Study<Text>,
  sample: Text,
  word: Text,
) {
  require part.is_within(whole)
  claim if part.get(sample, word) is some(taken) {
    whole.get(sample, word) is some(held) and 0 <= taken <= held
  }
}

pub proof fn parts_add_back_in_each_sample(
  parts: [Study<Text>],
  whole: Study<Text>,
  sample: Text,
  word: Text,
) {
  require whole.is_sum_of(parts)
  claim parts.sum(part => part.get(sample, word) else 0) == (whole.get(sample, word) else 0)

  whole.parts_add_back_by_name(parts, sample, word)
}

pub proof fn only_an_empty_category_is_dropped(study: Study<Text>, word: Text) {
  claim study.holds_any(word) == ((study.pooled().get(word) else 0) > 0)
}

// The depths and the total that a study reports are those of the units that it really holds.
pub proof fn the_depths_add_up(study: Study<Text>, sample: Text) {
  claim if study.table_of(sample) is some(tally) { tally.counts.sum() == study.depths.get(sample) }
  claim study.depths.counts.sum() == study.total
}

pub proof fn a_study_loses_no_category(tables: [(Text, Tally<Text>)], word: Text) {
  claim if from_tables(tables) returns study {
    study.categories().has(word) == any entry in tables { entry.1.categories().has(word) }
  }
}
