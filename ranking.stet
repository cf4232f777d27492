// Keeps track of which position has the lowest key, while the keys change.
//
// std's Heap is only proved to work if every comparison is known to return, and one that multiplies
// big numbers could run out of memory. So no claim could rely on it.

part proofs/ranking

import ./fraction { Fraction }

pub data Entry { position: Size, key: Fraction }

// A knockout tournament. The second half of `nodes` has each position's entry, or none if it has no
// key. Before that, node n has the winner of nodes 2n and 2n + 1, so node 1 has the overall winner.
pub type Ranking { nodes: List<Entry?> }
  claim has_entries(@nodes)
  claim every node in 1..@nodes.size / 2 { is_played(@nodes, node) }

pub fn Ranking.new(keys: [Fraction?]) -> Ranking {
  claim result.size() == keys.size
  claim every position, key in keys { result.key(position) == key }

  var nodes = List<Entry?>.filled(keys.size, none)
  for position, key in keys {
    invariant nodes.size == keys.size + position
    invariant every done in 0..position { is_entry(nodes[keys.size + done], done, keys[done]) }

    nodes.push(entry_of(position, key))
  }

  for node in reverse 1..keys.size {
    invariant every done in node..keys.size { is_played(nodes, done) }

    nodes[node] = winner(nodes[2 * node], nodes[2 * node + 1])
  }

  Ranking { nodes }
}

// Returns the lowest key, at the first position that has it, or none if there are no keys.
pub fn Ranking.first(self) -> Entry? {
  claim if result is some(entry) {
    entry.position < @size() and @key(entry.position) == entry.key
  }

  claim every position in 0..@size() {
    if @key(position) is some(key) { result is some(entry) and entry.is_ahead_of(position, key) }
  }

  if @nodes.is_empty() { return none }
  proof winner_is_an_entry(self, 1)
  prove every position in 0..@size() { beats(@nodes[1], @nodes[@size() + position]) } by {
    winner_beats_all(self, @size() + position)
  }

  @nodes[1]
}

pub fn Ranking.set(edit self, position: Size, key: Fraction?) {
  proved require position < @size()
  claim @size() == (old self).size() and @key(position) == key
  claim every other in 0..@size() { other == position or @key(other) == (old self).key(other) }

  var node = @nodes.size / 2 + position
  @nodes[node] = entry_of(position, key)
  while node > 1 {
    // Only the match that this node plays in is out of date.
    invariant every other in 1..@nodes.size / 2 { other == node / 2 or is_played(@nodes, other) }

    node /= 2
    @nodes[node] = winner(@nodes[2 * node], @nodes[2 * node + 1])
  }
}

fn entry_of(position: Size, key: Fraction?) -> Entry? {
  claim is_entry(result, position, key)

  Entry { position, key: try key }
}

fn winner(left: Entry?, right: Entry?) -> Entry? {
  claim is_winner(result, left, right)

  a = left else return right
  b = right else return left
  order = a.key.compare(b.key)
  if order < 0 or (order == 0 and a.position <= b.position) { left } else { right }
}

// Claims are written in terms of these definitions, which are never compiled.

pub spec fn Ranking.size(self) -> Int { @nodes.size / 2 }

pub spec fn Ranking.key(self, position: Int) -> Fraction? {
  if 0 <= position < @size() { @nodes[@size() + position]?.key } else { none }
}

// The entry has a lower key, or the same one and no later position.
pub spec fn Entry.is_ahead_of(self, position: Int, key: Fraction) -> Bool {
  @key.value().below(key.value()) or (@key.value() == key.value() and @position <= position)
}
