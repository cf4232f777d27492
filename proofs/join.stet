// Why joining keeps both curves' costs, and why no curve has them if the slope falls between them.

part of curve

// The two curves have the same cost wherever both allow the amount.
spec fn Curve.matches(self, other: Curve) -> Bool {
  every x: Rational {
    if @allows(x) and other.allows(x) { @cost(x) == other.cost(x) }
  }
}

spec fn Curve.is_join_of(self, left: Curve, right: Curve) -> Bool {
  @low() == left.low() and @high() == right.high() and @matches(left) and @matches(right)
}

spec fn Curve.bridges(self, left: Curve, right: Curve) -> Bool {
  @crosses(left.high()) and @matches(left) and @matches(right)
}

proof fn joined_pieces_are_sound(pieces: [Piece], left: Curve, right: Curve) {
  spec (last, x) = (left.pieces[left.pieces.size - 1], left.high())

  require pieces == left.pieces + right.pieces
  require all_have_width(left.pieces), all_have_width(right.pieces)
  require right.low() == x, left.cost(x) == right.cost(x)
  require last.slope(x).at_most(right.pieces[0].slope(x))

  claim is_sound_before(pieces, pieces.size)

  cost_in_piece(left, left.pieces.size - 1, x)
  cost_in_piece(right, 0, x)
}

proof fn joining_keeps_costs(joined: Curve, pieces: [Piece], left: Curve, right: Curve) {
  require pieces == left.pieces + right.pieces, joined.follows(pieces)
  claim joined.is_join_of(left, right)

  prove every x: Rational {
    if left.allows(x) { joined.cost(x) == left.cost(x) }
  } by {
    piece_at_covers(left.pieces, x)
  }

  prove every x: Rational {
    if right.allows(x) { joined.cost(x) == right.cost(x) }
  } by {
    piece_at_covers(right.pieces, x)
  }
}

proof fn nothing_bridges_a_fall(left: Curve, right: Curve) {
  spec (last, x) = (left.pieces.size - 1, left.high())

  require all_have_width(left.pieces), all_have_width(right.pieces), right.low() == x
  require right.pieces[0].slope(x).below(left.pieces[last].slope(x))

  claim every other: Curve { not other.bridges(left, right) } by {
    if other.bridges(left, right) { bridge_has_no_fall(other, left, right) }
  }
}

// The bridge has each curve's formula on that curve's side, and its own slope doesn't fall.
proof fn bridge_has_no_fall(bridge: Curve, left: Curve, right: Curve) {
  spec (last, x) = (left.pieces.size - 1, left.high())

  require all_have_width(left.pieces), all_have_width(right.pieces), right.low() == x
  require bridge.bridges(left, right)

  claim left.pieces[last].slope(x).at_most(right.pieces[0].slope(x))

  width_of_range(bridge)
  slope_is_from_piece_at(bridge, x)
  before = piece_at(bridge.pieces, x)
  after = if x.below(bridge.pieces[before].end.value()) { before } else { before + 1 }
  prove after < bridge.pieces.size
  if before < after { prove continues(bridge.pieces[before], bridge.pieces[after]) }
  overlapping_pieces_share_formula(bridge, left, before, last)
  overlapping_pieces_share_formula(bridge, right, after, 0)
}
