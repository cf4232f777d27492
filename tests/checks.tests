// Lookups and checks that several files of tests share.

import loadshare { Curve, Fraction, Pool, Split }

pub fn cost_of(curve: Curve, amount: Fraction) -> Fraction {
  curve.cost_at(amount) else panic("{amount} is out of range")
}

// Returns the split, once its shares are seen to be in range, to add up and to cost what it says.
pub fn checked_split(pool: Pool, total: Fraction) -> Split {
  split = pool.split(total)
  expect split.shares.size == pool.sources.size and Fraction.sum(split.shares) == total

  costs = List.filled_by(pool.sources.size, at => cost_of(pool.sources[at], split.shares[at]))
  expect Fraction.sum(costs) == split.cost
  split
}
