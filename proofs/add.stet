// Why adding the overlapping pieces adds the curves.

part of curve

// Where the piece at this index starts, or where the curve ends if there are no more pieces.
spec fn corner(curve: Curve, index: Int) -> Rational {
  require 0 <= index <= curve.pieces.size

  if index == 0 { curve.pieces[0].start.value() } else { curve.pieces[index - 1].end.value() }
}

spec fn shared_low(left: Curve, right: Curve) -> Rational { corner(left, 0).max(corner(right, 0)) }

spec fn shared_high(left: Curve, right: Curve) -> Rational {
  corner(left, left.pieces.size).min(corner(right, right.pieces.size))
}

spec fn reached(sums: [Piece], left: Curve, right: Curve) -> Rational {
  if sums.size == 0 { shared_low(left, right) } else { sums[sums.size - 1].end.value() }
}

proof fn piece_is_between_corners(curve: Curve, index: Int) {
  require 0 <= index < curve.pieces.size
  claim curve.pieces[index].start.value() == corner(curve, index)
  claim corner(curve, index).at_most(corner(curve, index + 1))
  claim corner(curve, index + 1).at_most(corner(curve, curve.pieces.size))

  cost_in_piece(curve, index, curve.pieces[index].end.value())
}

spec fn adds_two_pieces(sum: Piece, left: Curve, right: Curve) -> Bool {
  opaque
  every x: Rational {
    if sum.covers(x) { sum.cost(x) == left.cost(x).plus(right.cost(x)) }
  }
}

proof fn is_sum_of_two_pieces(sum: Piece, left: Curve, right: Curve, i: Int, j: Int) {
  require 0 <= i < left.pieces.size, 0 <= j < right.pieces.size
  require sum.is_sum_of(left.pieces[i], right.pieces[j])
  require sum.start.value() == left.pieces[i].start.value().max(right.pieces[j].start.value())
  require sum.end.value() == left.pieces[i].end.value().min(right.pieces[j].end.value())
  claim adds_two_pieces(sum, left, right)

  prove every x: Rational {
    if sum.covers(x) { sum.cost(x) == left.cost(x).plus(right.cost(x)) }
  } by {
    cost_in_piece(left, i, x)
    sum.costs_add_up(left.pieces[i], right.pieces[j], x)
  }
}

proof fn sums_of_pieces_add_up(sum: Curve, pieces: [Piece], left: Curve, right: Curve) {
  require sum.follows(pieces), is_sound_before(pieces, pieces.size)
  require pieces[0].start.value() == shared_low(left, right)
  require pieces[pieces.size - 1].end.value() == shared_high(left, right)
  require every piece in pieces { adds_two_pieces(piece, left, right) }
  claim every x: Rational { adds_up_at(sum, left, right, x) } by {
    if sum.allows(x) { piece_at_covers(pieces, x) }
  }
}

spec fn ends_as_both_do(sum: Piece, left: Curve, right: Curve) -> Bool {
  end = sum.end.value()
  sum.cost(end) == left.cost(end).plus(right.cost(end))
    and sum.slope(end) == left.slope(end).plus(right.slope(end))
}

// At a corner, the curve's slope is the one before it, so a piece that starts there is no flatter.
proof fn piece_is_no_flatter(curve: Curve, index: Int, x: Rational) {
  require 0 <= index < curve.pieces.size, curve.pieces[index].covers(x)
  claim curve.slope(x).at_most(curve.pieces[index].slope(x))

  if curve.takes_slope_from(curve.pieces[index], x) {
    slope_in_piece(curve, index, x)
  } else {
    earns_most_in_piece(curve, index, x)
    curve.slope_is_marginal_cost(x)
  }
}

proof fn sum_bends_as_both_do(sum: Piece, left: Curve, right: Curve, i: Int, j: Int) {
  require 0 <= i < left.pieces.size, 0 <= j < right.pieces.size

  spec (a, b) = (left.pieces[i], right.pieces[j])
  spec (start, end) = (sum.start.value(), sum.end.value())

  require sum.is_sum_of(a, b), start.below(end), adds_two_pieces(sum, left, right)
  require start == a.start.value().max(b.start.value()), end == a.end.value().min(b.end.value())

  claim bends_up(sum) and ends_as_both_do(sum, left, right)
  claim sum.cost(start) == left.cost(start).plus(right.cost(start))
  claim left.slope(start).plus(right.slope(start)).at_most(sum.slope(start))

  prove sum.covers(start) and sum.covers(end)
  laws.adding_zero_changes_nothing(zero())
  laws.sums_keep_order(zero(), a.quadratic.value(), zero(), b.quadratic.value())

  sum.slopes_add_up(a, b, end)
  slope_in_piece(left, i, end)
  slope_in_piece(right, j, end)

  sum.slopes_add_up(a, b, start)

  // Neither curve's slope falls at the start, so their sum's doesn't.
  piece_is_no_flatter(left, i, start)
  piece_is_no_flatter(right, j, start)
  laws.sums_keep_order(left.slope(start), a.slope(start), right.slope(start), b.slope(start))
}
