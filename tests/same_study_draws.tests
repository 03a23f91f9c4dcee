import random { Rng }
import tallies { Study, from_tables }
import ./support/grids { counts_of, rows_of }
import ./support/inputs { Amount, Sighting, tables_of, tally_of }
import ./support/plain

// Expects every kind of draw to come out as it does the plain way. The generators are compared
// after each call, so that the first line to fail is that of the call at fault.
fn expect_plain_draws(study: Study<Text>, size: Int, seed: u64) {
  var rng = random.new(seed), again = random.new(seed)
  (rows, depth) = (rows_of(study), size / max(study.depths.counts.size, 1))
  (dropped, _) = study.even_depth(depth, :drop, edit rng)
  expect rows_of(dropped) == plain.even_depth(rows, depth, false, edit again)
  expect rng.stand_in() == again.stand_in()

  (kept, _) = study.even_depth(depth, :keep, edit rng)
  expect rows_of(kept) == plain.even_depth(rows, depth, true, edit again)
  expect rng.stand_in() == again.stand_in()

  expect rows_of(study.subsample(size, edit rng)) == plain.subsample_study(rows, size, edit again)
  expect rng.stand_in() == again.stand_in()

  chance = F64(size) / F64(max(study.total, 1))
  expect rows_of(study.thin(chance, edit rng)) == plain.thin_study(rows, chance, edit again)
  expect rng.stand_in() == again.stand_in()

  weights = [chance, 0.0, 0.5, 0.25]
  parts = study.split_by_weights(weights, edit rng)
  expect parts.map(rows_of) == plain.split_study(rows, weights, edit again)
  expect rng.stand_in() == again.stand_in()
}

// Returns a study whose samples have up to `width` of 300 categories, in no order.
fn scattered(samples: Int, width: Int, shift: Int, edit rng: Rng) -> Study<Text> {
  from_tables(List.filled_by(samples, at => {
    counts =
      List.filled_by(rng.below(width + 1), _ => ("{rng.below(300)}", Int(rng.next() >> shift)))
    ("{at}", tally_of(counts))
  }))
}

test "a generated study draws plainly" (samples: List<List<Sighting>>, amount: Amount, seed: u64) {
  study = from_tables(tables_of(samples, each(200, Int.max_value())))
  expect_plain_draws(study, each(amount.up_to(study.total), study.total / 2), seed)
}

test "a study with many samples and cells draws plainly, and so does one that was drawn from it" {
  var rng = random.new(1)
  study = scattered(70, 200, each(20, 55, 62), edit rng)
  expect_plain_draws(study, study.total / 3, 2)
  for drawn in [study.subsample(5000, edit rng), study.split_by_weights([9.0, 1.0], edit rng)[1]] {
    expect_plain_draws(drawn, drawn.total / 3, 2)
  }
}

test "dropping the empty categories first changes no draw" (seed: u64) {
  var source = random.new(seed), rng = random.new(seed), again = random.new(seed)
  study = scattered(4, 30, 62, edit source)
  dropped_first = study.without_empty_categories().thin(0.5, edit rng)
  dropped_never = study.thin(0.5, edit again)
  for name in study.sample_names() {
    expect dropped_first.non_empty(name) == dropped_never.non_empty(name)
  }
}

type Call = refuse | drop | keep | subsample | thin | split_by_weights

// Returns a digest of what a call draws from 300 studies of every magnitude, and of the state that
// it leaves each generator in.
fn digest_of(call: Call) -> u64 {
  var digest: u64 = 0
  for seed in 0..300 {
    var rng = random.new(seed)
    study = scattered(seed % 7, 150, 12 + seed % 52, edit rng)
    (size, chance) = (study.total >> rng.below(20), rng.float().ldexp(-rng.below(3) * 9))
    drawn: List<Study<Text>> = match call {
      :refuse => [
        study.even_depth(min(size, study.depths.counts.min() else 0), :refuse, edit rng).0,
      ]
      :drop => [study.even_depth(size, :drop, edit rng).0]
      :keep => [study.even_depth(size, :keep, edit rng).0]
      :subsample => [study.subsample(size, edit rng)]
      :thin => [study.thin(chance, edit rng)]
      :split_by_weights => study.split_by_weights([0.3, 0.0, chance, 0.3], edit rng)
    }

    for count in drawn.flat_map(counts_of) { digest = digest *% 31 +% u64(count) }
    digest ^= rng.next()
  }

  digest
}

// The package and the plain way could be changed together, so these were taken from the first
// version that had studies.
test digest_of {
  :refuse           => 0x3eab_288e_b493_60c9
  :drop             => 0xba91_ad6c_825d_f7a6
  :keep             => 0x8a47_7ac1_25ef_4b29
  :subsample        => 0x666b_f69b_bc59_9429
  :thin             => 0x42c9_f90c_d1e7_b3c3
  :split_by_weights => 0xdc03_f22e_2ccf_b8ef
}
