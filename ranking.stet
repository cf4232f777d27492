// Keeps track of which position has the lowest key, while the keys change.
//
// std's Heap is only proved to work if every comparison is known to return, and one that multiplies
// big numbers could run out of memory. So no claim could rely on it.

import ./fraction { Fraction }

pub data Entry { position: Size, key: Fraction }

// A knockout tournament. The second half of `nodes` has each position's entry, or none if it has no
// key. Before that, node n has the winner of nodes 2n and 2n + 1, so node 1 has the overall winner.
pub type Ranking { nodes: List<Entry?> }

pub fn Ranking.new(keys: [Fraction?]) -> Ranking {
  var nodes = List<Entry?>.filled(keys.size, none)
  for position, key in keys { nodes.push(entry_of(position, key)) }
  for node in reverse 1..keys.size { nodes[node] = winner(nodes[2 * node], nodes[2 * node + 1]) }
  Ranking { nodes }
}

// Returns the lowest key, at the first position that has it, or none if there are no keys.
pub fn Ranking.first(self) -> Entry? {
  if @nodes.is_empty() { none } else { @nodes[1] }
}

pub fn Ranking.set(edit self, position: Size, key: Fraction?) {
  require position < @nodes.size / 2

  var node = @nodes.size / 2 + position
  @nodes[node] = entry_of(position, key)
  while node > 1 {
    node /= 2
    @nodes[node] = winner(@nodes[2 * node], @nodes[2 * node + 1])
  }
}

fn entry_of(position: Size, key: Fraction?) -> Entry? { Entry { position, key: try key } }

fn winner(left: Entry?, right: Entry?) -> Entry? {
  a = left else return right
  b = right else return left
  order = a.key.compare(b.key)
  if order < 0 or (order == 0 and a.position <= b.position) { left } else { right }
}
