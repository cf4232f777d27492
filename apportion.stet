// Shares out whole things in proportion, by the method of the largest remainder.

part proofs/apportion

import big { Division, Integer }
import ./fraction { Fraction }
import ./integers { add_up, numbers }
import ./ranking { Entry, Ranking }
import ./rational as laws { ratio }

// Shares `count` in proportion to the sizes. Each gets the whole part of its portion. Those left
// over go one each to the largest fractional parts, and among equal ones to the first.
pub fn apportion(count: Integer, sizes: [Integer]) -> List<Integer> {
  proved require can_hold(numbers(sizes), count.value())
  claim is_apportioned(numbers(result), count.value(), numbers(sizes))

  // The sizes may then all be 0, and have no proportions.
  if count.is_zero() {
    nothing = sizes.map(_ => Integer.from_int(0))
    proof nothing_is_apportioned(numbers(nothing), numbers(sizes))
    return nothing
  }

  whole = add_up(sizes)
  portions = sizes.map(size => portion_of(count, size, whole))
  var parts = portions.map(portion => portion.quotient)
  var waiting = Ranking(portions.map(portion => rank_of(portion.remainder)))
  proof whole_parts_fit(numbers(parts), count.value(), numbers(sizes))
  var left = count.sub(add_up(parts))
  while not left.is_zero() {
    invariant left.value() >= 0 and left.value() == count.value() - numbers(parts).sum()
    invariant is_under_way(numbers(parts), count.value(), numbers(sizes), waiting)
    decreases left.value()

    spec before = numbers(parts)
    spec was_waiting = waiting
    proof short_one_is_waiting(before, count.value(), numbers(sizes), waiting)
    next = waiting.first() else panic("fewer are left over than there are fractional parts")
    parts[next.position] = parts[next.position].add_int(1)
    waiting.set(next.position, none)
    left = left.add_int(-1)
    proof one_is_given(
      before,
      numbers(parts),
      count.value(),
      numbers(sizes),
      was_waiting,
      waiting,
      next,
    )
  }

  proof all_are_given(numbers(parts), count.value(), numbers(sizes), waiting)
  parts
}

fn portion_of(count: Integer, size: Integer, whole: Integer) -> Division {
  proved require whole.value() > 0
  claim result.quotient.value() == whole_part(count.value(), size.value(), whole.value())
  claim result.remainder.value() == remainder(count.value(), size.value(), whole.value())

  count.mul(size).div_rem_floor(whole) else panic("the sum isn't 0")
}

// The largest remainder gets the lowest key.
fn rank_of(excess: Integer) -> Fraction? {
  claim result is some(key) and key.value() == ratio(-excess.value(), 1)

  Fraction.of_integers(excess.neg(), Integer.from_int(1))
}

// Claims are written in terms of these definitions, which are never compiled.

pub spec fn can_hold(sizes: [Int], count: Int) -> Bool {
  0 <= count <= sizes.sum() and every size in sizes { size >= 0 }
}

// A portion is count * size / whole.
pub spec fn whole_part(count: Int, size: Int, whole: Int) -> Int {
  opaque
  if whole > 0 { (count * size).floor_div(whole) } else { 0 }
}

// A portion's fractional part, times the whole.
spec fn remainder(count: Int, size: Int, whole: Int) -> Int {
  opaque
  count * size - whole_part(count, size, whole) * whole
}

pub spec fn is_apportioned(parts: [Int], count: Int, sizes: [Int]) -> Bool {
  parts.size == sizes.size
    and parts.sum() == count
    and (every index, size in sizes {
      0 <= parts[index] <= size and 0 <= parts[index] - whole_part(count, size, sizes.sum()) <= 1
    })
    and extras_are_fair(parts, count, sizes)
}

// Whoever got one of those left over has a larger fractional part than whoever didn't, or the same
// and an earlier place.
spec fn extras_are_fair(parts: [Int], count: Int, sizes: [Int]) -> Bool {
  whole = sizes.sum()
  parts.size == sizes.size and every i in 0..sizes.size {
    every j in 0..sizes.size {
      if parts[i] > whole_part(count, sizes[i], whole)
          and parts[j] == whole_part(count, sizes[j], whole) {
        remainder(count, sizes[i], whole) > remainder(count, sizes[j], whole)
          or (remainder(count, sizes[i], whole) == remainder(count, sizes[j], whole) and i < j)
      }
    }
  }
}
