// A ladder: subsamples of one table, each drawn from the one above it.

part of tallies

// The first rung that keeps a list of tables from being a ladder. Its position counts from 0.
pub data BadRung { position: Int }

pub BadRung is Shown {
  fn text(self) -> Text {
    "the rung at position {@position} has to have the same categories as the table above it, "
      + "in the same order, and no more of any"
  }
}

// Returns a subsample of each size, each drawn from the one before it, so the largest size has to
// come first. Taken by itself, every rung is a fair subsample of this table.
pub fn Tally.ladder(self, sizes: [Int], edit rng: Rng) -> List<Tally<Category>> fails Refusal {
  claim never panics except ["deep recursion"]
  claim succeeds
    == every at, size in sizes { 0 <= size <= @total and (at == 0 or size <= sizes[at - 1]) }
  claim if fails { identical(rng, old rng) }
  claim draws_made() <= 2 * @counts.size * sizes.size
  claim never uses Rng.next except [quick.draw, quick.is_left]
  claim if succeeds { @are_subsamples(result, sizes) }
  claim if succeeds {
    every at in 1..result.size { result[at].is_within(result[at - 1]) }
  }

  for at, size in sizes {
    @check_size(size)
    if at > 0 and size > sizes[at - 1] { fail :rung_too_large(at) }
  }

  var rungs = List<Tally<Category>>()
  for at, size in sizes {
    invariant rungs.size == at and draws_made() <= 2 * @counts.size * at

    rungs.push(@above(rungs, at).pick(size, edit rng))
  }

  rungs
}

// Returns a ladder of this table with one more rung, which goes after any that are as large. The
// rungs may have been made afresh from saved counts. The result is as likely as a ladder that was
// drawn with all of its sizes at once, even if `rng` starts again from a seed that drew a rung.
pub fn Tally.add_rung(
  self,
  take rungs: List<Tally<Category>>,
  size: Int,
  edit rng: Rng,
) -> List<Tally<Category>> fails Refusal | BadRung {
  spec given = old rungs
  spec as_large = given.count(rung => rung.total >= size)

  claim never panics except ["deep recursion"]
  claim succeeds == (0 <= size <= @total and @has_ladder(given))
  claim if fails BadRung(bad) {
    0 <= bad.position < given.size
      and @has_ladder(given[..bad.position])
      and not @has_ladder(given[..bad.position + 1])
  }

  claim if fails { identical(rng, old rng) }
  claim if succeeds { identical(rng, after_one_number(old rng)) }
  claim draws_made() <= 2 * @counts.size
  claim never uses Rng.next except [quick.draw, quick.is_left, rung_seeds.generator]
  claim if succeeds { result.size == given.size + 1 and @has_ladder(result) }
  claim if succeeds {
    result[as_large].total == size and result[as_large].is_within(self)
  }

  claim if succeeds {
    every at, rung in given {
      identical(result[if at < as_large { at } else { at + 1 }], rung)
    }
  }

  @check_size(size)
  @check_ladder(rungs)
  place = place_for(rungs, size)
  added = @above(rungs, place).pick_between(rungs.get(place), size, edit rng)
  rungs.insert(place, added)
  rungs
}

fn Tally.check_ladder(self, rungs: [Tally<Category>]) fails BadRung {
  claim succeeds == @has_ladder(rungs)
  claim if fails BadRung(bad) {
    0 <= bad.position < rungs.size
      and @has_ladder(rungs[..bad.position])
      and not @has_ladder(rungs[..bad.position + 1])
  }

  claim if succeeds {
    sizes_never_rise(rungs) and every rung in rungs { rung.is_within(self) }
  }

  for at, rung in rungs {
    invariant @has_ladder(rungs[..at]) and sizes_never_rise(rungs[..at])
    invariant every done in 0..at { rungs[done].is_within(self) }

    if not @above(rungs, at).contains(rung) { fail BadRung { position: at } }
  }
}

// Returns the position for a new rung of this size, which is after all that are as large.
fn place_for<Category: Key + Copy + Owned>(rungs: [Tally<Category>], size: Int) -> Size {
  proved require sizes_never_rise(rungs)
  claim result == rungs.count(rung => rung.total >= size)
  claim every at, rung in rungs { (rung.total >= size) == (at < result) }

  // A user's release needs this bound by itself, for the `insert` in `add_rung`.
  claim result <= rungs.size

  place = rungs.find_where(rung => rung.total < size) else rungs.size
  prove every at, rung in rungs { (rung.total >= size) == (at < place) }
  prove rungs[..place].count(rung => rung.total >= size) == place
  prove rungs[place..].count(rung => rung.total >= size) == 0
  place
}

// Draws a rung to go just under this table, and over the rung `below` if there is one. It takes one
// number from `rng`, to seed a generator of its own.
fn Tally.pick_between(
  self,
  below: read Tally<Category>?,
  size: Int,
  edit rng: Rng,
) -> Tally<Category> {
  proved require 0 <= size <= @total
  proved require if below is some(core) { core.is_within(self) and core.total <= size }
  claim result.total == size and result.is_within(self)
  claim if below is some(core) { core.is_within(result) }
  claim identical(rng, after_one_number(old rng))
  claim draws_made() <= 2 * @counts.size

  var own_rng = rung_seeds.generator(size, @counts, below?.counts, edit rng)
  core = below else return @pick(size, edit own_rng)
  @pick_around(core, size, edit own_rng)
}

// Picks `size` units that include all of `core`'s, by choosing which of the others to leave out.
fn Tally.pick_around(self, core: Tally<Category>, size: Int, edit rng: Rng) -> Tally<Category> {
  proved require core.is_within(self), core.total <= size <= @total
  claim result.total == size and result.is_within(self) and core.is_within(result)
  claim draws_made() <= 2 * @counts.size

  var others = self, kept = self
  others.remove(core)
  kept.remove(others.pick(units_left(@total, size), edit rng))
  kept
}

// Returns the table that's just above this position, in a ladder of this one.
fn Tally.above(self, rungs: [Tally<Category>], at: Size) -> read Tally<Category> {
  if rungs.get(at - 1) is some(rung) { rung } else { self }
}

// Whether `part` has this table's categories, in the same order, and no more of any.
fn Tally.contains(self, part: Tally<Category>) -> Bool {
  claim result == part.is_within(self)

  part.names.size == @names.size and @names.size.all_below(at => {
    part.names.key_at(at) == @names.key_at(at)
      and count_at(part.counts, at) <= count_at(@counts, at)
  })
}

// Whether the first rung is within this table, and each of the others is within the one before it.
pub spec fn Tally.has_ladder(self, rungs: [Tally<Category>]) -> Bool {
  every at, rung in rungs {
    rung.is_within(if at == 0 { self } else { rungs[at - 1] })
  }
}

// Whether no rung is larger than any that's above it.
spec fn sizes_never_rise<Category: Key + Copy + Owned>(rungs: [Tally<Category>]) -> Bool {
  every at, rung in rungs {
    every higher in 0..at { rung.total <= rungs[higher].total }
  }
}

// What a generator becomes when it gives one number.
spec fn after_one_number(rng: Rng) -> Rng {
  var moved = rng
  _ = moved.next()
  moved
}
