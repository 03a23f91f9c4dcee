// A study: many samples that are counted over the same categories.

part of tallies

// Named samples, which each hold a few of the categories. It never changes once it's made.
pub type Study<Category: Key + Copy + Owned> {
  // The categories, which are shared as a table's are. Only the keys matter.
  names: Frozen<Map<Category, Int>>,
  // How many units each sample holds, as a table whose categories are the sample names.
  pub readonly depths: Tally<Text>,
  pub readonly total: Int,
  // These are in the order of `depths`.
  samples: List<Sample>,
}
  claim @total == @depths.total
  claim @samples.size == @depths.counts.size
  claim every at, sample in @samples {
    sample.depth() == @depths.counts[at] and sample.fits(@names.size)
  }

// What an even depth does about a sample that has too few units: refuse the call, leave the sample
// out, or keep it whole.
pub type IfShallow = refuse | drop | keep

// Why a study or an even depth was refused. A draw from the whole study fails as a table's does.
pub type StudyRefusal =
  | repeated_sample(name: Text)
  | total_too_large
  | negative_depth(depth: Int)
  | shallow_sample(name: Text, depth: Int)

pub StudyRefusal is Shown {
  fn text(self) -> Text {
    match self {
      :repeated_sample(name) => "more than one sample is named {name}"
      :total_too_large => "the samples add up to more than {Int.max_value()}"
      :negative_depth(depth) => "can't bring samples to a depth of {depth}"
      :shallow_sample(name, depth) => "the sample {name} is too shallow, with a depth of {depth}"
    }
  }
}

// Makes a study with a sample for each name and table. It has all of the tables' categories, even
// empty ones, in the order that they first appear.
pub fn from_tables<Category: Key + Copy + Owned>(
  tables: [(Text, Tally<Category>)],
) -> Study<Category> fails StudyRefusal {
  claim never panics except ["deep recursion"]
  claim succeeds
    == ((every at in 0..tables.size {
      every earlier in 0..at { tables[earlier].0 != tables[at].0 }
    }) and tables.sum(entry => entry.1.total) <= Int.max_value())

  claim if succeeds { result.sample_names() == tables.map(entry => entry.0) }
  claim if succeeds { result.depths.counts == tables.map(entry => entry.1.total) }
  claim if succeeds { result.categories() == first_appearances(tables) }
  claim if succeeds {
    every entry in tables {
      every category in result.categories() {
        result.get(entry.0, category) == (entry.1.get(category) else 0)
      }
    }
  }

  var totals = Map<Text, Int>()
  for at, (name, tally) in tables {
    invariant totals.keys() == tables[..at].map(entry => entry.0)
    invariant totals.values() == tables[..at].map(entry => entry.1.total)

    if totals.has(name) { fail :repeated_sample(name) }
    totals[name] = tally.total
  }

  depths = from_map(totals) catch _ { fail :total_too_large }

  var names = Map<Category, Int>(), samples = List<Sample>()
  for at, (_, tally) in tables {
    invariant names.keys() == first_appearances(tables[..at])
    invariant samples.size == at
    invariant every done, sample in samples { tables[done].1.is_lined_up(sample, names) }

    samples.push(tally.line_up(edit names))
  }

  Study { names: Frozen.of(names), depths, total: depths.total, samples }
}

// Adds this table's new categories to a study's, and returns its counts at their positions there.
fn Tally.line_up(self, edit names: Map<Category, Int>) -> Sample {
  claim names.keys() == joined((old names).keys(), @categories())
  claim @is_lined_up(result, names)
  claim every at in 0..(old names).size { names.key_at(at) == (old names).key_at(at) }
  claim names.size >= (old names).size

  var positions = List<Int>()
  for at in 0..@names.size {
    invariant names.keys() == joined((old names).keys(), @categories()[..at])
    invariant positions.size == at
    invariant every done, position in positions {
      0 <= position < names.size and names.key_at(position) == @names.key_at(done)
    }

    invariant names.size >= (old names).size
      and every kept in 0..(old names).size { names.key_at(kept) == (old names).key_at(kept) }

    positions.push(names.position_or_insert(@names.key_at(at), 0))
  }

  Sample.of(positions, @counts)
}

// Returns the samples' names in their order.
pub fn Study.sample_names(self) -> List<Text> { @depths.categories() }

// Returns the categories in their order, including those that hold nothing.
pub fn Study.categories(self) -> List<Category> { @names.keys() }

// Returns how many units a sample holds, or none if there's no such sample.
pub fn Study.depth_of(self, sample: Str) -> Int? {
  claim never panics
  claim result == @depths.get(sample)

  count_at(@depths.counts, try @depths.names.position(sample))
}

// Returns how many units of a category a sample holds, or none if the study lacks either.
pub fn Study.get(self, sample: Str, category: read Category) -> Int? {
  claim never panics
  claim (result is not none) == (@sample_names().has(sample) and @categories().has(category))

  (try @find(sample)).get(try @names.position(category))
}

// Returns a sample as a table with all of the study's categories, or none if there's no such
// sample.
pub fn Study.table_of(self, sample: Str) -> Tally<Category>? {
  claim never panics except ["deep recursion"]
  claim (result is not none) == @sample_names().has(sample)
  claim if result is some(tally) {
    tally.categories() == @categories()
      and tally.total == @depths.get(sample)
      and every category in @categories() { tally.get(category) == @get(sample, category) }
  }

  @tally((try @find(sample)).to_counts(@names.size), try @depth_of(sample))
}

// Returns just the categories that a sample has units of, with their counts, in the study's order.
// Returns none if there's no such sample.
pub fn Study.non_empty(self, sample: Str) -> List<(Category, Int)>? {
  claim never panics
  claim (result is not none) == @sample_names().has(sample)
  claim if result is some(entries) {
    (every entry in entries { entry.1 > 0 and @get(sample, entry.0) == entry.1 })
      and every category in @categories() {
        @get(sample, category) == 0 or any entry in entries { entry.0 == category }
      }
  }

  claim if result is some(entries) {
    every at in 1..entries.size {
      @names.position(entries[at - 1].0) is some(earlier)
        and @names.position(entries[at].0) is some(later)
        and earlier < later
    }
  }

  found = try @find(sample)
  proof sparse.each_cell_is_alone(found.cells)
  found.cells.map(cell => (@category_at(cell.position), cell.count))
}

// Returns a table that adds up all of the samples.
pub fn Study.pooled(self) -> Tally<Category> {
  claim never panics except ["deep recursion"]
  claim result.categories() == @categories() and result.total == @total
  claim every category in @categories() {
    result.get(category) == @sample_names().sum(sample => @get(sample, category) else 0)
  }

  @tally(sparse.pool(@samples, @names.size), @total)
}

// Returns the study without the categories that no sample has a unit of.
pub fn Study.without_empty_categories(self) -> Study<Category> {
  claim never panics
  claim result.sample_names() == @sample_names() and result.depths.counts == @depths.counts
  claim result.categories() == @categories().filter(category => @holds_any(category))
  claim every category in result.categories() {
    every sample in @sample_names() { result.get(sample, category) == @get(sample, category) }
  }

  pooled = sparse.pool(@samples, @names.size)
  prove every at, count in pooled { (count > 0) == @holds_any(@names.key_at(at)) }
  var names = Map<Category, Int>()
  for at, count in pooled {
    invariant names.keys() == @categories()[..at].filter(category => @holds_any(category))
    invariant names.size == sparse.held_before(pooled, at)
    invariant every position, category in names.keys() {
      @names.position(category) is some(was)
        and was < at
        and pooled[was] > 0
        and position == sparse.held_before(pooled, was)
    }

    if count > 0 { names[@category_at(at)] = 0 }
  }

  samples = sparse.close_gaps(@samples, pooled)
  Study { names: Frozen.of(names), depths: @depths, total: @total, samples }
}

// Subsamples each sample to exactly `depth` units, whatever happens to the others. Returns the new
// study, and the names of the samples that have fewer units than that, in their order.
pub fn Study.even_depth(
  self,
  depth: Int,
  if_shallow: IfShallow,
  edit rng: Rng,
) -> (Study<Category>, List<Text>) fails StudyRefusal {
  claim never panics except ["deep recursion"]
  claim succeeds
    == (depth >= 0
      and (if_shallow is not :refuse or every held in @depths.counts { held >= depth }))
  claim if fails { identical(rng, old rng) }
  claim if succeeds { result.0.is_within(self) }
  claim if succeeds {
    result.1 == @sample_names().filter(name => @is_shallow(name, depth))
  }

  claim if succeeds {
    result.0.sample_names()
      == @sample_names().filter(name => if_shallow is :keep or not @is_shallow(name, depth))
  }

  claim if succeeds {
    every name in result.0.sample_names() {
      result.0.depths.get(name)
        == if @is_shallow(name, depth) { @depths.get(name) else 0 } else { depth }
    }
  }

  if depth < 0 { fail :negative_depth(depth) }

  var shallow = List<Text>(), sizes = Map<Text, Int>()
  for at, name in @sample_names() {
    invariant shallow == @sample_names()[..at].filter(each => @is_shallow(each, depth))
    invariant sizes.keys()
      == @sample_names()[..at].filter(each => if_shallow is :keep or not @is_shallow(each, depth))
    invariant every each, size in sizes {
      @depths.names.position(each) is some(was)
        and was < at
        and size == min(@depths.counts[was], depth)
    }

    invariant sizes.values().sum() <= @depths.counts[..at].sum()
    invariant if_shallow is not :refuse or every done in 0..at { @depths.counts[done] >= depth }

    held = count_at(@depths.counts, at)
    if held < depth {
      if if_shallow is :refuse { fail :shallow_sample(name, held) }
      shallow.push(name)
    }

    if held >= depth or if_shallow is :keep { sizes[name] = min(held, depth) }
  }

  depths = from_map(sizes) catch _ { panic("a draw holds no more than its study") }
  (@pick(depths, edit rng), shallow)
}

// Picks exactly `size` of all the study's units, as a table's `subsample` does, so depths vary.
pub fn Study.subsample(self, size: Int, edit rng: Rng) -> Study<Category> fails Refusal {
  claim never panics except ["deep recursion"]
  claim succeeds == (0 <= size <= @total)
  claim if fails { identical(rng, old rng) }
  claim if succeeds { result.total == size and @has_part(result) }

  // Once it's known how many units a sample gives, every set of that many is equally likely. The
  // same goes for a thinning, and for each part of a split.
  @pick(@depths.subsample(size, edit rng), edit rng)
}

// Keeps each unit with this probability, as a table's `thin` does.
pub fn Study.thin(self, probability: F64, edit rng: Rng) -> Study<Category> fails Refusal {
  claim never panics except ["deep recursion"]
  claim succeeds == (0.0 <= probability <= 1.0)
  claim if fails { identical(rng, old rng) }
  claim if succeeds { @has_part(result) }
  claim if succeeds and probability == 0.0 { result.total == 0 }
  claim if succeeds and probability == 1.0 { result.total == @total }

  @pick(@depths.thin(probability, edit rng), edit rng)
}

// Sends each unit to one part, as a table's `split_by_weights` does. Every part has all of the
// samples and categories.
pub fn Study.split_by_weights(self, weights: [F64], edit rng: Rng) -> List<Study<Category>>
    fails Refusal {
  claim never panics except ["deep recursion"]
  claim succeeds
    == ((every weight in weights { weight.is_finite() and weight >= 0.0 })
      and any weight in weights { weight > 0.0 })
  claim if fails { identical(rng, old rng) }
  claim if succeeds { result.size == weights.size and @is_sum_of(result) }
  claim if succeeds {
    every at, part in result { weights[at] > 0.0 or part.total == 0 }
  }

  shares = @depths.split_by_weights(weights, edit rng)
  var parts = List<Study<Category>>(), rest = copy @samples
  for done, depths in shares {
    invariant rest.size == @samples.size and parts.size == done
    invariant every at, sample in rest {
      sample.depth() == units_at(shares[done..], at) and sample.is_within(@samples[at])
    }

    invariant every at, sample in @samples {
      every position: Int {
        units_between(parts, at, position) + rest[at].units(position) == sample.units(position)
      }
    }

    invariant every at, part in parts { part.total == shares[at].total and @has_part(part) }

    samples = sparse.take_out(edit rest, depths.counts, edit rng)
    parts.push(Study { names: @names, total: depths.total, depths, samples })
  }

  parts
}

// Subsamples each sample that `depths` names to its count there.
fn Study.pick(self, take depths: Tally<Text>, edit rng: Rng) -> Study<Category> {
  proved require every at, name in depths.categories() {
    @depths.get(name) is some(held) and depths.counts[at] <= held
  }

  claim identical(result.depths, depths) and result.is_within(self)

  var samples = List<Sample>()
  for at, name in depths.categories() {
    invariant samples.size == at
    invariant every done, drawn in samples {
      drawn.depth() == depths.counts[done]
        and @find(depths.names.key_at(done)) is some(whole)
        and drawn.is_within(whole)
    }

    sample = @find(name) else panic("a draw names only the study's samples")
    samples.push(sample.pick(count_at(depths.counts, at), edit rng))
  }

  Study { names: @names, total: depths.total, depths, samples }
}

fn Study.tally(self, take counts: List<Int>, total: Int) -> Tally<Category> {
  proved require counts.size == @names.size, is_table(counts), total == counts.sum()

  tree = subtotals.of(counts)
  Tally { names: @names, counts, total, tree }
}

// Whether this study has the same categories as `whole`, in the same order, and each of its samples
// is one of `whole`'s, with no more of any category.
pub spec fn Study.is_within(self, whole: Study<Category>) -> Bool {
  @categories() == whole.categories() and every at, sample in @samples {
    whole.find(@depths.names.key_at(at)) is some(held) and sample.is_within(held)
  }
}

// Whether `part` is within this study, and has all of its samples, in the same order.
pub spec fn Study.has_part(self, part: Study<Category>) -> Bool {
  part.sample_names() == @sample_names() and part.is_within(self)
}

// Whether each is a part of this study, and they add back to it in every sample and category.
pub spec fn Study.is_sum_of(self, parts: [Study<Category>]) -> Bool {
  (every part in parts { @has_part(part) }) and every at, sample in @samples {
    every position: Int { units_between(parts, at, position) == sample.units(position) }
  }
}

// Carries `is_sum_of` over to the counts that `get` finds.
pub proof fn Study.parts_add_back_by_name(
  self,
  parts: [Study<Category>],
  sample: Text,
  category: Category,
) {
  require @is_sum_of(parts)
  claim parts.sum(part => part.get(sample, category) else 0) == (@get(sample, category) else 0)

  if @depths.names.position(sample) is some(at) and @names.position(category) is some(position) {
    prove every part in parts {
      part.depths.names.position(sample) == at and part.names.position(category) == position
    }
  }
}

// How many units the parts hold between them, in the sample and the category at these positions.
spec fn units_between<Category: Key + Copy + Owned>(
  parts: [Study<Category>],
  at: Int,
  position: Int,
) -> Int {
  parts.sum(part => if part.samples.get(at) is some(sample) { sample.units(position) } else { 0 })
}

// Whether some sample has a unit of this category.
pub spec fn Study.holds_any(self, category: Category) -> Bool {
  @names.position(category) is some(position)
    and any sample in @samples { sample.units(position) > 0 }
}

// Whether the study has this sample, with fewer units than `depth`.
pub spec fn Study.is_shallow(self, sample: Text, depth: Int) -> Bool {
  @depths.get(sample) is some(held) and held < depth
}

// Whether the sample holds just this table's counts, each at its category's position in `names`.
spec fn Tally.is_lined_up(self, sample: Sample, names: Map<Category, Int>) -> Bool {
  sample.depth() == @total
    and sample.fits(names.size)
    and (every category, _ in @names.value { names.has(category) })
    and every at in 0..names.size {
      sample.units(at)
        == if @names.position(names.key_at(at)) is some(own) { @counts[own] } else { 0 }
    }
}

// All of the tables' categories, in the order that they first appear.
pub spec fn first_appearances<Category: Key + Copy + Owned>(
  tables: [(Text, Tally<Category>)],
) -> [Category] {
  claim every category: Category {
    result.has(category) == any entry in tables { entry.1.categories().has(category) }
  }

  last = tables.last() else return []
  joined(first_appearances(tables[..tables.size - 1]), last.1.categories())
}

spec fn joined<Category: Key + Copy + Owned>(known: [Category], more: [Category]) -> [Category] {
  known + more.filter(category => not known.has(category))
}
