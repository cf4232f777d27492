// Why a curve's slope is its marginal cost.

part of curve

proof fn slope_in_piece(curve: Curve, index: Int, x: Rational) {
  require 0 <= index < curve.pieces.size, curve.takes_slope_from(curve.pieces[index], x)
  claim curve.slope(x) == curve.pieces[index].slope(x)

  cost_in_piece(curve, index, x)
  piece_at_covers(curve.pieces, x)
  first = piece_at(curve.pieces, x)
  if first < index { pieces_are_in_order(curve.pieces, first, index) }

  prove first == index
}

proof fn slope_is_from_piece_at(curve: Curve, x: Rational) {
  require curve.allows(x)

  spec index = piece_at(curve.pieces, x)

  claim 0 <= index < curve.pieces.size and curve.takes_slope_from(curve.pieces[index], x)
  claim curve.slope(x) == curve.pieces[index].slope(x)

  piece_at_covers(curve.pieces, x)
}

internal proof fn Curve.earns_most_at_slope(self, x: Rational) {
  require @allows(x)
  claim @earns_most(x, @slope(x))

  slope_is_from_piece_at(self, x)
  earns_most_in_piece(self, piece_at(@pieces, x), x)
}

proof fn earns_most_in_piece(curve: Curve, index: Int, x: Rational) {
  require 0 <= index < curve.pieces.size, curve.pieces[index].covers(x)

  spec price = curve.pieces[index].slope(x)

  claim curve.earns_most(x, price)

  cost_in_piece(curve, index, x)
  prove every y: Rational {
    if curve.allows(y) { curve.profit(y, price).at_most(curve.profit(x, price)) }
  } by {
    if y.at_most(x) {
      profit_rises_to(curve, price, index, x, y)
    } else {
      profit_falls_from(curve, price, index, x, y)
    }
  }
}

// At any other price, moving along the piece to the amount that it supplies would earn more.
proof fn other_prices_move_it(curve: Curve, index: Int, x: Rational, price: Rational) {
  require 0 <= index < curve.pieces.size, curve.pieces[index].covers(x), curve.earns_most(x, price)

  spec piece = curve.pieces[index]

  claim if piece.start.value().below(x) { piece.slope(x).at_most(price) }
  claim if x.below(piece.end.value()) { price.at_most(piece.slope(x)) }

  y = piece.supplied(price, true)
  piece.supplies_within(price, true)
  cost_in_piece(curve, index, x)
  prove piece.profit(y, price).at_most(piece.profit(x, price))
  piece.is_convex_between(price, piece.start.value(), x)
  piece.is_convex_between(price, x, piece.end.value())
  piece.is_convex_between(price, x.min(y), x.max(y))
}

internal proof fn Curve.slope_is_marginal_cost(self, x: Rational) {
  require @allows(x)
  claim @is_marginal_cost(x, @slope(x))

  index = piece_at(@pieces, x)
  slope_is_from_piece_at(self, x)
  @earns_most_at_slope(x)
  width_of_range(self)
  if @low() == @high() {
    @pieces[0].level_cost(x)
  } else {
    prove every price: Rational {
      if @earns_most(x, price) {
        if @low().below(x) { @slope(x).at_most(price) } else { price.at_most(@slope(x)) }
      }
    } by {
      other_prices_move_it(self, index, x, price)
    }
  }
}
