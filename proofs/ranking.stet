// Why a tournament's winner is ahead of every entry.

part of ranking

inline spec fn is_entry(node: Entry?, position: Int, key: Fraction?) -> Bool {
  node?.key == key and if node is some(entry) { entry.position == position }
}

spec fn has_entries(nodes: [Entry?]) -> Bool {
  nodes.size % 2 == 0 and every leaf in nodes.size / 2..nodes.size {
    if nodes[leaf] is some(entry) { entry.position == leaf - nodes.size / 2 }
  }
}

spec fn beats(node: Entry?, other: Entry?) -> Bool {
  if other is some(loser) {
    node is some(entry) and entry.is_ahead_of(loser.position, loser.key)
  }
}

spec fn is_winner(node: Entry?, left: Entry?, right: Entry?) -> Bool {
  opaque
  (node == left or node == right) and beats(node, left) and beats(node, right)
}

inline spec fn is_played(nodes: [Entry?], node: Int) -> Bool {
  0 <= node
    and 2 * node + 1 < nodes.size
    and is_winner(nodes[node], nodes[2 * node], nodes[2 * node + 1])
}

proof fn winner_is_an_entry(ranking: Ranking, node: Int) {
  require 1 <= node < ranking.nodes.size
  decreases ranking.nodes.size - node
  claim if ranking.nodes[node] is some(entry) {
    entry.position < ranking.size() and ranking.key(entry.position) == entry.key
  }

  if node < ranking.size() {
    winner_is_an_entry(ranking, 2 * node)
    winner_is_an_entry(ranking, 2 * node + 1)
  }
}

proof fn winner_beats_all(ranking: Ranking, node: Int) {
  require 1 <= node < ranking.nodes.size
  decreases node
  claim beats(ranking.nodes[1], ranking.nodes[node])

  if node > 1 { winner_beats_all(ranking, node / 2) }
}
