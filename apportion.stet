// Shares out whole things in proportion, by the method of the largest remainder.

import big { Integer }
import ./fraction { Fraction }
import ./ranking { Ranking }

// Shares `count` in proportion to the sizes, whose sum has to be at least that. Each gets the whole
// part of its portion. Those left over go one each to the largest fractional parts, and among equal
// ones to the first.
pub fn apportion(count: Integer, sizes: [Integer]) -> List<Integer> {
  // The sizes may then all be 0, and have no proportions.
  if count.is_zero() { return sizes.map(_ => Integer.from_int(0)) }

  whole = add_up(sizes)
  portions = sizes.map(size => count.mul(size).div_rem_floor(whole) else panic("the sum isn't 0"))
  var parts = portions.map(portion => portion.quotient)
  var waiting = Ranking(portions.map(portion => rank_of(portion.remainder)))
  var left = count.sub(add_up(parts))
  while not left.is_zero() {
    next = waiting.first() else panic("fewer are left over than there are fractional parts")
    parts[next.position] = parts[next.position].add_int(1)
    waiting.set(next.position, none)
    left = left.add_int(-1)
  }

  parts
}

// The largest remainder gets the lowest key.
fn rank_of(remainder: Integer) -> Fraction? {
  Fraction.of_integers(remainder.neg(), Integer.from_int(1))
}

pub fn add_up(terms: [Integer]) -> Integer {
  var total = Integer.from_int(0)
  for term in terms { total = total.add(term) }
  total
}
