type Key = Int where -2 <= it <= 2

fn fraction_of(key: Key?) -> Fraction? { Fraction(try key, 3) }

fn searched(keys: [Key?]) -> Entry? {
  lowest = try keys.filter_map(key => key).min()
  Entry { position: try keys.find(lowest), key: Fraction(lowest, 3) }
}

test "a ranking with no keys has no first entry" {
  expect Ranking([]).first() is none and Ranking([none, none, none]).first() is none
}

test "a tie goes to the first position, however the tournament pairs them" {
  size = each(1..10)
  var ranking = Ranking(List<Fraction?>.filled(size, Fraction(7)))
  for position in 0..size {
    expect ranking.first() == Entry { position, key: "7" }
    ranking.set(position, none)
  }

  expect ranking.first() is none
}

test "the first entry is the one that a search finds" (start: List<Key?>, edits: List<(u8, Key?)>) {
  var keys = start, ranking = Ranking(start.map(fraction_of))
  expect ranking.first() == searched(keys)
  if keys.is_empty() { return }

  for (pick, key) in edits {
    position = Int(pick) % keys.size
    keys[position] = key
    ranking.set(position, fraction_of(key))
    expect ranking.first() == searched(keys)
  }
}
