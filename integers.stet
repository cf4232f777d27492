// Helpers for lists of long integers.

import big { Integer }

pub fn add_up(terms: [Integer]) -> Integer {
  claim result.value() == numbers(terms).sum()

  var total = Integer.from_int(0)
  for term in terms { total = total.add(term) }
  total
}

// The numbers that the integers stand for, for claims to use.
pub spec fn numbers(integers: [Integer]) -> [Int] {
  opaque

  claim result.size == integers.size
  claim every index in 0..integers.size { result[index] == integers[index].value() }

  integers.map(each => each.value())
}
