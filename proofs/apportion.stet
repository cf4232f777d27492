// Why those left over can each go to a different portion that isn't whole.

part of apportion

proof fn portion_is_within(count: Int, size: Int, whole: Int) {
  require 0 <= count <= whole, whole > 0, size >= 0

  spec part = whole_part(count, size, whole)
  spec rest = remainder(count, size, whole)

  claim 0 <= rest < whole and part * whole + rest == count * size
  claim 0 <= part <= size and if rest > 0 { part < size }
}

proof fn scaled_sums_compare(a: [Int], x: Int, b: [Int], y: Int) {
  require a.size == b.size, every index in 0..a.size { a[index] * x <= b[index] * y }
  decreases a.size
  claim a.sum() * x <= b.sum() * y

  if a.size > 0 { scaled_sums_compare(a[..a.size - 1], x, b[..a.size - 1], y) }
}

proof fn nothing_is_apportioned(parts: [Int], sizes: [Int]) {
  require can_hold(sizes, 0), parts.size == sizes.size, every part in parts { part == 0 }
  claim is_apportioned(parts, 0, sizes)
}

proof fn whole_parts_fit(parts: [Int], count: Int, sizes: [Int]) {
  require can_hold(sizes, count), count > 0, parts.size == sizes.size
  require every index, size in sizes { parts[index] == whole_part(count, size, sizes.sum()) }
  claim parts.sum() <= count

  scaled_sums_compare(parts, sizes.sum(), sizes, count)
}

// Either it has its whole part and is still waiting, or it has been rounded up.
spec fn is_accounted_for(part: Int, count: Int, size: Int, whole: Int, key: Fraction?) -> Bool {
  if key is some(rank) {
    part == whole_part(count, size, whole)
      and rank.value() == ratio(-remainder(count, size, whole), 1)
  } else {
    part == whole_part(count, size, whole) + 1 and remainder(count, size, whole) > 0
  }
}

spec fn is_under_way(parts: [Int], count: Int, sizes: [Int], waiting: Ranking) -> Bool {
  waiting.size() == sizes.size
    and extras_are_fair(parts, count, sizes)
    and every index in 0..sizes.size {
      is_accounted_for(parts[index], count, sizes[index], sizes.sum(), waiting.key(index))
    }
}

// While some are left over, someone has less than their portion.
spec fn first_short(parts: [Int], count: Int, sizes: [Int]) -> Int {
  opaque

  require can_hold(sizes, count), count > 0, parts.size == sizes.size, parts.sum() < count
  claim 0 <= result < sizes.size and parts[result] * sizes.sum() < sizes[result] * count

  if range_list(0, sizes.size).find_where(at => parts[at] * sizes.sum() < sizes[at] * count)
      is some(at) {
    return at
  }

  prove every at in 0..sizes.size { sizes[at] * count <= parts[at] * sizes.sum() } by {
    prove range_list(0, sizes.size)[at] == at
  }

  proof scaled_sums_compare(sizes, count, parts, sizes.sum())
  0
}

proof fn short_one_is_waiting(parts: [Int], count: Int, sizes: [Int], waiting: Ranking) {
  require can_hold(sizes, count), count > 0, parts.sum() < count
  require is_under_way(parts, count, sizes, waiting)

  spec at = first_short(parts, count, sizes)

  claim waiting.key(at) is not none and remainder(count, sizes[at], sizes.sum()) > 0

  portion_is_within(count, sizes[at], sizes.sum())
}

proof fn one_is_given(
  before: [Int],
  after: [Int],
  count: Int,
  sizes: [Int],
  was_waiting: Ranking,
  waiting: Ranking,
  next: Entry,
) {
  spec at = next.position

  require can_hold(sizes, count), count > 0, before.sum() < count
  require is_under_way(before, count, sizes, was_waiting)
  require at < sizes.size, was_waiting.key(at) == next.key
  require every index in 0..sizes.size {
    if was_waiting.key(index) is some(key) { next.is_ahead_of(index, key) }
  }

  require after.size == sizes.size, waiting.size() == sizes.size
  require after[at] == before[at] + 1, waiting.key(at) is none
  require every index in 0..sizes.size {
    index == at or (after[index] == before[index] and waiting.key(index) == was_waiting.key(index))
  }

  claim after.sum() == before.sum() + 1 and is_under_way(after, count, sizes, waiting)

  whole = sizes.sum()
  rest = remainder(count, sizes[at], whole)
  prove after == before.with_item_at(at, before[at] + 1)
  prove every index in 0..sizes.size {
    if was_waiting.key(index) is not none {
      rest > remainder(count, sizes[index], whole)
        or (rest == remainder(count, sizes[index], whole) and at <= index)
    }
  } by {
    laws.same_bottom(-rest, -remainder(count, sizes[index], whole), 1)
  }

  short_one_is_waiting(before, count, sizes, was_waiting)
}

proof fn all_are_given(parts: [Int], count: Int, sizes: [Int], waiting: Ranking) {
  require can_hold(sizes, count), count > 0, parts.sum() == count
  require is_under_way(parts, count, sizes, waiting)
  claim is_apportioned(parts, count, sizes)
}
