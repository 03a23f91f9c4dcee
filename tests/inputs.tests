// Generated tables and sizes, of every magnitude that an Int can hold.

import tallies { Tally }

pub type Shift = Int where 1 <= it <= 63
pub data Amount { bits: u64, shift: Shift }

// Returns a number from 0 to `limit`.
pub fn Amount.up_to(self, limit: Int) -> Int { Int((@bits >> @shift) % (u64(limit) + 1)) }

// Returns a number for each amount, and they add up to at most `limit`.
pub fn shares_of(limit: Int, amounts: [Amount]) -> List<Int> {
  var shares = List<Int>()
  for amount in amounts { shares.push(amount.up_to(limit - shares.sum())) }
  shares
}

pub fn table_of(amounts: [Amount]) -> Tally<Int> {
  tallies.from_counts(shares_of(Int.max_value(), amounts))
}
