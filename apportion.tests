fn apportioned(count: Int, sizes: [Int]) -> List<Int> {
  apportion(Integer.from_int(count), sizes.map(size => Integer.from_int(size)))
    .map(part => part.to_int() else panic("a part is within its size"))
}

expect apportioned(10, [20, 10, 30]) == [3, 2, 5]
expect apportioned(3, [20, 10, 30]) == [1, 1, 1]
expect apportioned(2, [0, 1, 1, 1]) == [0, 1, 1, 0]
expect apportioned(0, [0, 0]) == [0, 0] and apportioned(0, []) == []

test "portions are exact when their products don't fit in a word" {
  size = Int.max_value()
  expect apportioned(size, [size - 1, size]) == [size / 2, size / 2 + 1]
}

type Few = Int where 0 <= it <= 6

test "those left over go to the largest fractional parts" (sizes: List<Few>, pick: u16) {
  whole = sizes.sum()
  if whole == 0 { return }

  count = Int(pick) % (whole + 1)
  var parts: List<Int> = sizes.map(size => count * size / whole)
  order = List.filled_by(sizes.size, at => at).sorted_by(at => -(count * sizes[at] % whole))
  for at in order.first_items(count - parts.sum()) { parts[at] += 1 }
  expect apportioned(count, sizes.map(size => Int(size))) == parts
}
