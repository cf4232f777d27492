// How a curve's range and costs follow from its pieces.

part of curve

proof fn pieces_are_in_order(pieces: [Piece], early: Int, late: Int) {
  require is_convex(pieces), 0 <= early < late < pieces.size
  decreases late
  claim pieces[early].end.value().at_most(pieces[late].start.value())

  if early < late - 1 { pieces_are_in_order(pieces, early, late - 1) }
}

proof fn pieces_agree(pieces: [Piece], early: Int, late: Int, x: Rational) {
  require is_convex(pieces), 0 <= early <= late < pieces.size
  require pieces[early].covers(x), pieces[late].covers(x)
  decreases late
  claim pieces[early].cost(x) == pieces[late].cost(x)

  if early < late {
    pieces_are_in_order(pieces, early, late)
    pieces_agree(pieces, early, late - 1, x)
  }
}

proof fn piece_at_covers(pieces: [Piece], x: Rational) {
  require is_convex(pieces)
  require pieces[0].start.value().at_most(x), x.at_most(pieces[pieces.size - 1].end.value())
  claim 0 <= piece_at(pieces, x) < pieces.size and pieces[piece_at(pieces, x)].covers(x)
}

proof fn cost_in_piece(curve: Curve, index: Int, x: Rational) {
  require 0 <= index < curve.pieces.size, curve.pieces[index].covers(x)
  claim curve.allows(x) and curve.cost(x) == curve.pieces[index].cost(x)

  if index > 0 { pieces_are_in_order(curve.pieces, 0, index) }
  if index < curve.pieces.size - 1 {
    pieces_are_in_order(curve.pieces, index, curve.pieces.size - 1)
  }

  pieces_agree(curve.pieces, piece_at(curve.pieces, x), index, x)
}

// A curve allows more than one amount just if its pieces have width.
proof fn width_of_range(curve: Curve) {
  claim curve.low().at_most(curve.high())
  claim is_one_amount(curve.pieces) == (curve.low() == curve.high())

  cost_in_piece(curve, 0, curve.pieces[0].end.value())
}

spec fn is_part_of(piece: Piece, whole: Piece) -> Bool {
  whole.shares_formula(piece)
    and whole.start.value().at_most(piece.start.value())
    and piece.end.value().at_most(whole.end.value())
}

spec fn is_within(piece: Piece, merged: [Piece]) -> Bool {
  any index in 0..merged.size { is_part_of(piece, merged[index]) }
}

proof fn merging_keeps_costs(pieces: [Piece], curve: Curve) {
  require every piece in pieces { is_within(piece, curve.pieces) }
  claim every piece in pieces {
    every x: Rational {
      if piece.covers(x) { curve.agrees_with(piece, x) }
    }
  } by {
    keeps_cost(piece, curve, x)
  }
}

proof fn keeps_cost(piece: Piece, curve: Curve, x: Rational) {
  require is_within(piece, curve.pieces)
  claim if piece.covers(x) { curve.agrees_with(piece, x) }

  if piece.covers(x) and curve.pieces.find_where(whole => is_part_of(piece, whole)) is some(index) {
    cost_in_piece(curve, index, x)
    if curve.takes_slope_from(piece, x) { slope_in_piece(curve, index, x) }
  }
}
