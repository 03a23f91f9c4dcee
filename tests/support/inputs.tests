// Sizes, tables and studies for the tests. Generated ones are of every magnitude that an Int can
// hold.

import tallies { Study, Tally }

pub type Shift = Int where 1 <= it <= 63
pub data Amount { bits: u64, shift: Shift }

// Returns a number from 0 to `limit`.
pub fn Amount.up_to(self, limit: Int) -> Int { Int((@bits >> @shift) % (u64(limit) + 1)) }

// Returns a number for each amount, and they add up to at most `limit`.
pub fn shares_of(limit: Int, amounts: [Amount]) -> List<Int> {
  var shares = List<Int>()
  for amount in amounts { shares.push(amount.up_to(limit - shares.sum())) }
  shares
}

pub fn table_of(amounts: [Amount]) -> Tally<Int> {
  tallies.from_counts(shares_of(Int.max_value(), amounts))
}

pub fn tally_of(counts: [(Text, Int)]) -> Tally<Text> { tallies.from_map(Map.of_pairs(counts)) }

// What a study is made from.
pub type Tables = List<(Text, Tally<Text>)>

pub fn three_sites() -> Study<Text> {
  tallies.from_tables([
    ("gut", tally_of([("a", 5), ("b", 0), ("c", 3)])),
    ("skin", tally_of([("d", 2), ("a", 1)])),
    ("soil", tally_of([("c", 4), ("e", 0), ("d", 6)])),
  ])
}

// With so few categories, generated samples often share some, in different orders.
pub type Species = ant | bee | cod | doe | eel | fox
pub data Sighting { species: Species, amount: Amount }

// Returns a table for each list of sightings. They add up to at most `limit`.
pub fn tables_of(samples: [List<Sighting>], limit: Int) -> Tables {
  var tables = Tables(), room = limit
  for at, sightings in samples {
    var counts = Map<Text, Int>()
    for sighting in sightings {
      count = sighting.amount.up_to(room)
      counts.get_or_insert(sighting.species.name, 0) += count
      room -= count
    }

    tables.push(("site {at}", tallies.from_map(counts)))
  }

  tables
}
