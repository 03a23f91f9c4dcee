// Subsamples, thins and splits tables of counts, without listing the units that they stand for.
//
// The claims against panics leave out deep recursion. Each recursion halves a list, so none is more
// than about 50 calls deep.
//
// Before you change generic code here or in a part, read the top of user_release.stet. A new
// call also has to be added to proved_calls.stet, or it isn't proved for Text.

pub module

must only panic explicitly

part ladder, study, user_release

import random { Rng }
import ./sampling/binomial
import ./sampling/count_lists { fits_in, is_difference }
import ./sampling/part_sizes
import ./sampling/quick { draws_made }
import ./sampling/rung_seeds
import ./sampling/sparse { Sample }
import ./sampling/subtotals

// Every part takes memory, even an empty one, and running out would end the caller's program.
const most_even_parts = 10_000_000

// A table of counts. It never changes once a caller has it.
//
// Compare two by `to_map()`. It isn't `Equal`, because `==` would ignore the order of the names but
// not of the counts, and so take a: 1, b: 2 for b: 1, a: 2.
pub type Tally<Category: Key + Copy + Owned> {
  // Every table that's drawn from this one shares these, so a draw copies and hashes no names.
  // Only the keys matter. They're kept in a Map so that one can come in or go out without hashing.
  names: Frozen<Map<Category, Int>>,
  // How many units each category holds, in the order of `categories()`.
  pub readonly counts: List<Int>,
  pub readonly total: Int,
  // The upper levels of the tree, as sampling/subtotals.stet lays them out.
  tree: List<Int>,
}
  claim @counts.size == @names.size
  claim every count in @counts { count >= 0 }
  claim @total == @counts.sum()
  claim subtotals.are_for(@tree, @counts)

// Why a table or a request was refused. A position counts from 0.
pub type Refusal =
  | negative_count(position: Int)
  | total_too_large
  | size_out_of_range(size: Int, total: Int)
  | rung_too_large(position: Int)
  | wrong_sum_of_sizes(total: Int)
  | no_parts
  | bad_probability
  | bad_weight(position: Int)
  | too_many_parts(limit: Int)

pub Refusal is Shown {
  fn text(self) -> Text {
    match self {
      :negative_count(position) => "the count at position {position} is negative"
      :total_too_large => "the counts add up to more than {Int.max_value()}"
      :size_out_of_range(size, total) => "can't draw {size} units from a table that holds {total}"
      :rung_too_large(position) => "the rung at position {position} is larger than the one above it"
      :wrong_sum_of_sizes(total) => "the sizes of the parts have to add up to {total}"
      :no_parts => "a split needs at least one part that can take units"
      :bad_probability => "a probability has to be a number from 0 to 1"
      :bad_weight(position) => "the weight at position {position} is negative or isn't finite"
      :too_many_parts(limit) => "an even split can have at most {limit} parts"
    }
  }
}

// Makes a table whose categories are the map's keys, in the map's order.
pub fn from_map<Category: Key + Copy + Owned>(take counts: Map<Category, Int>) -> Tally<Category>
    fails Refusal {
  claim never panics except ["deep recursion"]
  claim succeeds == is_table(counts.values())
  claim if succeeds {
    result.categories() == counts.keys() and result.counts == counts.values()
  }

  // A map keeps room for all that it once held, and each copy that `to_map` makes would too.
  counts.shrink_to_fit()
  values = counts.values()
  total = checked_total(values)
  tree = subtotals.of(values)
  Tally { names: Frozen.of(counts), counts: values, total, tree }
}

// Makes a table whose categories are the list's positions: 0, 1, 2 and so on.
pub fn from_counts(counts: [Int]) -> Tally<Int> fails Refusal {
  claim never panics except ["deep recursion"]
  claim succeeds == is_table(counts)
  claim if succeeds {
    result.categories() == range_list(0, counts.size) and result.counts == counts
  }

  total = checked_total(counts)
  var names = Map<Int, Int>()
  names.reserve(counts.size)
  for at in 0..counts.size { names[at] = 0 }
  Tally { names: Frozen.of(names), counts, total, tree: subtotals.of(counts) }
}

fn checked_total(counts: [Int]) -> Int fails Refusal {
  claim succeeds == is_table(counts)
  claim if succeeds { result == counts.sum() }

  if counts.find_where(count => count < 0) is some(at) { fail :negative_count(at) }

  var total = 0
  for count in counts { total = total.checked_add(count) else fail :total_too_large }
  total
}

// Returns the categories in their order, including those that hold nothing.
pub fn Tally.categories(self) -> List<Category> {
  claim never panics
  claim result.size == @counts.size
  claim every at, category in result { @get(category) == @counts[at] }

  @names.keys()
}

// Returns how many units a category holds, or none if the table has no such category.
pub fn Tally.get(self, category: read Category) -> Int? {
  claim never panics

  count_at(@counts, try @names.position(category))
}

// Returns every category with its count, in their order.
pub fn Tally.to_map(take self) -> Map<Category, Int> {
  claim never panics
  claim result.keys() == @categories() and result.values() == @counts

  // The names are only copied if some table still needs them.
  Tally { names, counts, .. } = take self
  var named = names.into_owned()
  for at in 0..named.size { named.value_at(at) = count_at(counts, at) }
  named
}

// Picks exactly `size` units without putting any back. Every set of that many is equally likely.
pub fn Tally.subsample(self, size: Int, edit rng: Rng) -> Tally<Category> fails Refusal {
  claim never panics except ["deep recursion"]
  claim succeeds == (0 <= size <= @total)
  claim if fails { identical(rng, old rng) }
  claim draws_made() <= 2 * @counts.size
  claim never uses Rng.next except [quick.draw, quick.is_left]
  claim if succeeds { result.total == size and result.is_within(self) }

  @check_size(size)
  @pick(size, edit rng)
}

// Deals every unit into parts of exactly these sizes, which have to add up to the total. Every such
// deal is equally likely.
pub fn Tally.split(self, sizes: [Int], edit rng: Rng) -> List<Tally<Category>> fails Refusal {
  claim never panics except ["deep recursion"]
  claim succeeds == (is_table(sizes) and sizes.sum() == @total)
  claim if fails { identical(rng, old rng) }
  claim draws_made() <= 2 * @counts.size * sizes.size
  claim never uses Rng.next except [quick.draw, quick.is_left]
  claim if succeeds { @are_subsamples(result, sizes) and @is_sum_of(result) }

  for size in sizes { @check_size(size) }
  if sizes.sum(size => i128(size)) != @total { fail :wrong_sum_of_sizes(@total) }
  @deal(sizes, edit rng)
}

// Deals every unit into this many parts of one size. If the total doesn't divide, the first parts
// get one unit more. More than 10,000,000 parts are refused.
pub fn Tally.split_evenly(self, parts: Int, edit rng: Rng) -> List<Tally<Category>> fails Refusal {
  claim never panics except ["deep recursion"]
  claim succeeds == (1 <= parts <= 10_000_000)
  claim if fails { identical(rng, old rng) }
  claim draws_made() <= 2 * @counts.size * max(parts, 0)
  claim never uses Rng.next except [quick.draw, quick.is_left]
  claim if succeeds { result.size == parts and @is_sum_of(result) }
  claim if succeeds {
    every at, part in result { part.total == @total / parts + Int(at < @total % parts) }
  }

  if parts < 1 { fail :no_parts }
  if parts > most_even_parts { fail :too_many_parts(most_even_parts) }
  @deal(part_sizes.even(@total, parts), edit rng)
}

// Keeps each unit with this probability, whatever happens to the others, so the total varies.
pub fn Tally.thin(self, probability: F64, edit rng: Rng) -> Tally<Category> fails Refusal {
  claim never panics except ["deep recursion"]
  claim succeeds == (0.0 <= probability <= 1.0)
  claim if fails { identical(rng, old rng) }
  claim draws_made() <= 2 * @counts.size and binomial.draw.calls.size <= 1
  claim never uses Rng.next except [quick.draw, quick.is_left, binomial.draw]
  claim if succeeds { result.is_within(self) }
  claim if succeeds and probability == 0.0 { result.total == 0 }
  claim if succeeds and probability == 1.0 { result.total == @total }

  if not (0.0 <= probability <= 1.0) { fail :bad_probability }

  // Once it's known how many units are kept, every set of that many is equally likely.
  size = binomial.draw(@total, probability, edit rng)
  @pick(size, edit rng)
}

// Sends each unit to one part, with chances in proportion to the weights, whatever happens to the
// others. So the sizes of the parts vary, and a weight of 0 gives an empty part.
pub fn Tally.split_by_weights(self, weights: [F64], edit rng: Rng) -> List<Tally<Category>>
    fails Refusal {
  claim never panics except ["deep recursion"]
  claim succeeds
    == ((every weight in weights { weight.is_finite() and weight >= 0.0 })
      and any weight in weights { weight > 0.0 })
  claim if fails { identical(rng, old rng) }
  claim draws_made() <= 2 * @counts.size * weights.size and binomial.draw.calls.size <= weights.size
  claim never uses Rng.next except [quick.draw, quick.is_left, binomial.draw]
  claim if succeeds { result.size == weights.size and @is_sum_of(result) }
  claim if succeeds {
    every at, part in result { weights[at] > 0.0 or part.total == 0 }
  }

  if weights.find_where(weight => not weight.is_finite() or weight < 0.0) is some(at) {
    fail :bad_weight(at)
  }

  if not weights.any(weight => weight > 0.0) { fail :no_parts }

  // Once the sizes are known, every deal into parts of those sizes is equally likely.
  sizes = part_sizes.weighted(@total, weights, edit rng)
  @deal(sizes, edit rng)
}

fn Tally.check_size(self, size: Int) fails Refusal {
  if size < 0 or size > @total { fail :size_out_of_range(size, @total) }
}

fn Tally.pick(self, size: Int, edit rng: Rng) -> Tally<Category> {
  proved require 0 <= size <= @total
  claim result.total == size and result.is_within(self)
  claim draws_made() <= 2 * @counts.size

  (counts, tree) = subtotals.pick(@counts, @tree, @total, size, edit rng)
  Tally { names: @names, counts, total: size, tree }
}

// Picks each part from the units that the earlier ones left. The last part is all that remains.
fn Tally.deal(self, sizes: [Int], edit rng: Rng) -> List<Tally<Category>> {
  proved require is_table(sizes) and sizes.sum() == @total
  claim @are_subsamples(result, sizes) and @is_sum_of(result)
  claim draws_made() <= 2 * @counts.size * sizes.size

  if sizes.is_empty() { return [] }

  var parts = List<Tally<Category>>(), rest = self
  for done, size in sizes[..sizes.size - 1] {
    invariant rest.is_within(self) and rest.total == sizes[done..].sum()

    // Each unit is in one of the parts so far, or else in the rest.
    invariant every at, count in @counts { units_at(parts, at) + rest.counts[at] == count }
    invariant @are_subsamples(parts, sizes[..done])
    invariant draws_made() <= 2 * @counts.size * done

    part = rest.pick(size, edit rng)
    rest.remove(part)
    parts.push(part)
  }

  parts.push(rest)
  parts
}

// Takes a part's units out of this table. It's the only edit to one, and no caller can see it. It's
// private, and a draw only uses it on a working copy that it hasn't yet returned. A copy has its
// own counts and tree, and shares only the names, which this leaves alone.
fn Tally.remove(edit self, part: Tally<Category>) {
  proved require part.is_within(self)
  claim @is_within(old self) and @total == old @total - part.total
  claim is_difference(@counts, old @counts, part.counts)

  subtotals.remove(edit @counts, edit @tree, part.counts, part.tree)
  @total = units_left(@total, part.total)
}

// Whether this table has the same categories as `whole`, in the same order, and no more of any.
pub spec fn Tally.is_within(self, whole: Tally<Category>) -> Bool {
  @categories() == whole.categories() and fits_in(@counts, whole.counts)
}

// Whether there's a table of each size, and each is within this one.
pub spec fn Tally.are_subsamples(self, tables: [Tally<Category>], sizes: [Int]) -> Bool {
  tables.size == sizes.size
    and every at, drawn in tables { drawn.total == sizes[at] and drawn.is_within(self) }
}

// Whether the parts are within this table, and add back to it in every category.
pub spec fn Tally.is_sum_of(self, parts: [Tally<Category>]) -> Bool {
  (every part in parts { part.is_within(self) })
    and every at, count in @counts { units_at(parts, at) == count }
}

// How many units the parts hold between them, in the category at this position.
spec fn units_at<Category: Key + Copy + Owned>(parts: [Tally<Category>], at: Int) -> Int {
  parts.sum(part => part.counts.get(at) else 0)
}

// Whether these counts can make a table.
pub spec fn is_table(counts: [Int]) -> Bool {
  (every count in counts { count >= 0 }) and counts.sum() <= Int.max_value()
}
