// A study: many samples that are counted over the same categories.

part of tallies

// Named samples, which each hold a few of the categories. It never changes once it's made.
pub type Study<Category: Key + Copy + Owned> {
  // The categories, which are shared as a table's are. Only the keys matter.
  names: Frozen<Map<Category, Int>>,
  // How many units each sample holds, as a table whose categories are the sample names.
  pub readonly depths: Tally<Text>,
  pub readonly total: Int,
  // These are in the order of `depths`.
  samples: List<Sample>,
}

// What an even depth does about a sample that has too few units: refuse the call, leave the sample
// out, or keep it whole.
pub type IfShallow = refuse | drop | keep

// Why a study or an even depth was refused. A draw from the whole study fails as a table's does.
pub type StudyRefusal =
  | repeated_sample(name: Text)
  | total_too_large
  | negative_depth(depth: Int)
  | shallow_sample(name: Text, depth: Int)

pub StudyRefusal is Shown {
  fn text(self) -> Text {
    match self {
      :repeated_sample(name) => "more than one sample is named {name}"
      :total_too_large => "the samples add up to more than {Int.max_value()}"
      :negative_depth(depth) => "can't bring samples to a depth of {depth}"
      :shallow_sample(name, depth) => "the sample {name} is too shallow, with a depth of {depth}"
    }
  }
}

// Makes a study with a sample for each name and table. It has all of the tables' categories, even
// empty ones, in the order that they first appear.
pub fn from_tables<Category: Key + Copy + Owned>(
  tables: [(Text, Tally<Category>)],
) -> Study<Category> fails StudyRefusal {
  var totals = Map<Text, Int>()
  for (name, tally) in tables {
    if totals.has(name) { fail :repeated_sample(name) }
    totals[name] = tally.total
  }

  depths = from_map(totals) catch _ { fail :total_too_large }

  var names = Map<Category, Int>(), samples = List<Sample>()
  for (_, tally) in tables { samples.push(tally.line_up(edit names)) }
  Study { names: Frozen.of(names), depths, total: depths.total, samples }
}

// Adds this table's new categories to a study's, and returns its counts at their positions there.
fn Tally.line_up(self, edit names: Map<Category, Int>) -> Sample {
  var positions = List<Int>()
  for category, _ in @names.value { positions.push(names.position_or_insert(category, 0)) }
  Sample.of(positions, @counts)
}

// Returns the samples' names in their order.
pub fn Study.sample_names(self) -> List<Text> { @depths.categories() }

// Returns the categories in their order, including those that hold nothing.
pub fn Study.categories(self) -> List<Category> { @names.keys() }

// Returns how many units of a category a sample holds, or none if the study lacks either.
pub fn Study.get(self, sample: Str, category: read Category) -> Int? {
  (try @find(sample)).get(try @names.position(category))
}

// Returns a sample as a table with all of the study's categories, or none if there's no such
// sample.
pub fn Study.table_of(self, sample: Str) -> Tally<Category>? {
  at = try @depths.names.position(sample)
  @tally(sparse.pool(@samples[at..at + 1], @names.size), count_at(@depths.counts, at))
}

// Returns just the categories that a sample has units of, with their counts, in the study's order.
// Returns none if there's no such sample.
pub fn Study.non_empty(self, sample: Str) -> List<(Category, Int)>? {
  (try @find(sample)).cells.map(cell => (@names.key_at(cell.position), cell.count))
}

// Returns a table that adds up all of the samples.
pub fn Study.pooled(self) -> Tally<Category> { @tally(sparse.pool(@samples, @names.size), @total) }

// Returns the study without the categories that no sample has a unit of.
pub fn Study.without_empty_categories(self) -> Study<Category> {
  var names = Map<Category, Int>(), new_positions = List<Int>()
  for at, count in sparse.pool(@samples, @names.size) {
    new_positions.push(names.size)
    if count > 0 { names[@names.key_at(at)] = 0 }
  }

  samples = @samples.map(sample => sample.renumbered(new_positions))
  Study { names: Frozen.of(names), depths: @depths, total: @total, samples }
}

// Subsamples each sample to exactly `depth` units, whatever happens to the others. Returns the new
// study, and the names of the samples that have fewer units than that, in their order.
pub fn Study.even_depth(
  self,
  depth: Int,
  if_shallow: IfShallow,
  edit rng: Rng,
) -> (Study<Category>, List<Text>) fails StudyRefusal {
  if depth < 0 { fail :negative_depth(depth) }

  var shallow = List<Text>(), sizes = Map<Text, Int>()
  for at, name in @sample_names() {
    held = count_at(@depths.counts, at)
    if held < depth {
      if if_shallow is :refuse { fail :shallow_sample(name, held) }
      shallow.push(name)
    }

    if held >= depth or if_shallow is :keep { sizes[name] = min(held, depth) }
  }

  depths = from_map(sizes) catch _ { panic("a draw holds no more than its study") }
  (@pick(depths, edit rng), shallow)
}

// Picks exactly `size` of all the study's units, as a table's `subsample` does, so depths vary.
pub fn Study.subsample(self, size: Int, edit rng: Rng) -> Study<Category> fails Refusal {
  // Once it's known how many units a sample gives, every set of that many is equally likely. The
  // same goes for a thinning, and for each part of a split.
  @pick(@depths.subsample(size, edit rng), edit rng)
}

// Keeps each unit with this probability, as a table's `thin` does.
pub fn Study.thin(self, probability: F64, edit rng: Rng) -> Study<Category> fails Refusal {
  @pick(@depths.thin(probability, edit rng), edit rng)
}

// Sends each unit to one part, as a table's `split_by_weights` does. Every part has all of the
// samples and categories.
pub fn Study.split_by_weights(self, weights: [F64], edit rng: Rng) -> List<Study<Category>>
    fails Refusal {
  shares = @depths.split_by_weights(weights, edit rng)
  var parts = List<Study<Category>>(), rest = copy @samples
  for depths in take shares {
    samples = sparse.take_out(edit rest, depths.counts, edit rng)
    parts.push(Study { names: @names, total: depths.total, depths, samples })
  }

  parts
}

// Subsamples each sample that `depths` names to its count there.
fn Study.pick(self, take depths: Tally<Text>, edit rng: Rng) -> Study<Category> {
  var samples = List<Sample>()
  for at, name in depths.categories() {
    sample = @find(name) else panic("every name has a sample")
    samples.push(sample.pick(count_at(depths.counts, at), edit rng))
  }

  Study { names: @names, total: depths.total, depths, samples }
}

fn Study.find(self, sample: Str) -> read Sample? { @samples[try @depths.names.position(sample)] }

fn Study.tally(self, take counts: List<Int>, total: Int) -> Tally<Category> {
  tree = subtotals.of(counts)
  Tally { names: @names, counts, total, tree }
}
