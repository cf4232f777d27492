// Why the amounts that a curve supplies are those that earn the most.

part of curve

// Profit rises up to any amount whose slope is within the price.
proof fn profit_rises_to(curve: Curve, price: Rational, index: Int, x: Rational, y: Rational) {
  require 0 <= index < curve.pieces.size, curve.pieces[index].covers(x)
  require curve.pieces[index].slope(x).at_most(price), curve.allows(y), y.at_most(x)
  decreases index

  spec piece = curve.pieces[index]

  claim curve.profit(y, price).at_most(curve.profit(x, price))
  claim if y.below(x) and piece.slope(piece.start.value()).below(price) {
    curve.profit(y, price).below(curve.profit(x, price))
  }

  start = piece.start.value()
  cost_in_piece(curve, index, x)
  piece.is_convex_between(price, start, x)
  if start.at_most(y) {
    cost_in_piece(curve, index, y)
    piece.is_convex_between(price, y, x)
  } else {
    before = curve.pieces[index - 1]
    cost_in_piece(curve, index, start)
    before.is_convex_between(price, before.start.value(), start)
    profit_rises_to(curve, price, index - 1, start, y)
  }
}

// Profit falls beyond any amount whose slope has reached the price.
proof fn profit_falls_from(curve: Curve, price: Rational, index: Int, x: Rational, y: Rational) {
  require 0 <= index < curve.pieces.size, curve.pieces[index].covers(x)
  require price.at_most(curve.pieces[index].slope(x)), curve.allows(y), x.at_most(y)
  decreases curve.pieces.size - index

  spec piece = curve.pieces[index]

  claim curve.profit(y, price).at_most(curve.profit(x, price))
  claim if x.below(y) and price.below(piece.slope(piece.end.value())) {
    curve.profit(y, price).below(curve.profit(x, price))
  }

  end = piece.end.value()
  cost_in_piece(curve, index, x)
  piece.is_convex_between(price, x, end)
  if y.at_most(end) {
    cost_in_piece(curve, index, y)
    piece.is_convex_between(price, x, y)
  } else {
    after = curve.pieces[index + 1]
    prove continues(piece, after)
    cost_in_piece(curve, index, end)
    after.is_convex_between(price, end, after.end.value())
    profit_falls_from(curve, price, index + 1, end, y)
  }
}

inline spec fn pays_to_end(piece: Piece, price: Rational, takes_ties: Bool) -> Bool {
  is_paying(piece.slope(piece.end.value()), price, takes_ties)
}

spec fn paying_pieces_stop(curve: Curve, price: Rational, takes_ties: Bool, count: Int) -> Bool {
  0 <= count <= curve.pieces.size
    and (count == 0 or pays_to_end(curve.pieces[count - 1], price, takes_ties))
    and (count == curve.pieces.size or not pays_to_end(curve.pieces[count], price, takes_ties))
}

// Of the amounts that earn the most, x is the highest if ties are taken, and otherwise the lowest.
spec fn is_supply_end(curve: Curve, price: Rational, takes_ties: Bool, x: Rational) -> Bool {
  curve.allows(x) and every y: Rational {
    if curve.allows(y) { beats(curve, price, takes_ties, x, y) }
  }
}

spec fn beats(curve: Curve, price: Rational, takes_ties: Bool, x: Rational, y: Rational) -> Bool {
  if (takes_ties and x.below(y)) or (not takes_ties and y.below(x)) {
    curve.profit(y, price).below(curve.profit(x, price))
  } else {
    curve.profit(y, price).at_most(curve.profit(x, price))
  }
}

proof fn supply_ends_at(curve: Curve, price: Rational, takes_ties: Bool, index: Int, x: Rational) {
  require paying_pieces_stop(curve, price, takes_ties, index)
  require if index == curve.pieces.size {
    x == curve.pieces[index - 1].end.value()
  } else if is_paying(
    curve.pieces[index].slope(curve.pieces[index].start.value()),
    price,
    takes_ties,
  ) {
    curve.pieces[index].slope(x) == price
  } else {
    x == curve.pieces[index].start.value()
  }

  claim is_supply_end(curve, price, takes_ties, x)

  if index < curve.pieces.size {
    piece = curve.pieces[index]
    if is_paying(piece.slope(piece.start.value()), price, takes_ties) {
      ends_within_piece(curve, price, takes_ties, index, x)
      return
    }
  }

  ends_at_corner(curve, price, takes_ties, index, x)
}

proof fn ends_within_piece(
  curve: Curve,
  price: Rational,
  takes_ties: Bool,
  index: Int,
  x: Rational,
) {
  require 0 <= index < curve.pieces.size, curve.pieces[index].slope(x) == price
  require is_paying(curve.pieces[index].slope(curve.pieces[index].start.value()), price, takes_ties)
  require not pays_to_end(curve.pieces[index], price, takes_ties)
  claim is_supply_end(curve, price, takes_ties, x)

  piece = curve.pieces[index]
  (start, end) = (piece.start.value(), piece.end.value())
  piece.is_convex_between(price, start, end)
  if x.below(start) { piece.is_convex_between(price, x, start) }
  if end.below(x) { piece.is_convex_between(price, end, x) }
  cost_in_piece(curve, index, x)
  prove every y: Rational {
    if curve.allows(y) { beats(curve, price, takes_ties, x, y) }
  } by {
    if y.at_most(x) {
      profit_rises_to(curve, price, index, x, y)
    } else {
      profit_falls_from(curve, price, index, x, y)
    }
  }
}

proof fn ends_at_corner(curve: Curve, price: Rational, takes_ties: Bool, index: Int, x: Rational) {
  require paying_pieces_stop(curve, price, takes_ties, index)
  require index == 0 or x == curve.pieces[index - 1].end.value()
  require if index < curve.pieces.size {
    x == curve.pieces[index].start.value()
      and not is_paying(curve.pieces[index].slope(x), price, takes_ties)
  }

  claim is_supply_end(curve, price, takes_ties, x)

  cost_in_piece(curve, max(index - 1, 0), x)
  prove every y: Rational {
    if curve.allows(y) { beats(curve, price, takes_ties, x, y) }
  } by {
    if y.below(x) {
      before = curve.pieces[index - 1]
      before.is_convex_between(price, before.start.value(), x)
      profit_rises_to(curve, price, index - 1, x, y)
    }

    if x.below(y) { profit_falls_from(curve, price, index, x, y) }
  }
}

proof fn best_amounts_lie_between(curve: Curve, price: Rational, low: Rational, high: Rational) {
  require is_supply_end(curve, price, false, low), is_supply_end(curve, price, true, high)
  claim low.at_most(high)
  claim every x: Rational {
    (low.at_most(x) and x.at_most(high)) == curve.earns_most(x, price)
  } by {
    if low.at_most(x) and x.at_most(high) { between_is_best(curve, price, low, high, x) }
  }
}

proof fn between_is_best(
  curve: Curve,
  price: Rational,
  low: Rational,
  high: Rational,
  x: Rational,
) {
  require is_supply_end(curve, price, false, low), is_supply_end(curve, price, true, high)
  require low.at_most(x), x.at_most(high)
  claim curve.earns_most(x, price)

  piece_at_covers(curve.pieces, x)
  index = piece_at(curve.pieces, x)
  if curve.pieces[index].slope(x).at_most(price) {
    profit_rises_to(curve, price, index, x, low)
  } else {
    profit_falls_from(curve, price, index, x, high)
  }
}

// Pieces are used in full until one doesn't pay to its end, and the later ones add nothing.
proof fn pieces_supply_in_turn(curve: Curve, count: Int, price: Rational, takes_ties: Bool) {
  require 0 <= count <= curve.pieces.size
  decreases count

  spec x = curve.supplied_by_first(count, price, takes_ties)

  claim if count == 0 or pays_to_end(curve.pieces[count - 1], price, takes_ties) {
    x == corner(curve, count)
  } else {
    is_supply_end(curve, price, takes_ties, x)
  }

  if count > 0 {
    index = count - 1
    piece = curve.pieces[index]
    pieces_supply_in_turn(curve, index, price, takes_ties)
    piece.supplies_within(price, takes_ties)
    piece.is_convex_between(price, piece.start.value(), piece.end.value())
    prove index == 0 or continues(curve.pieces[index - 1], piece)
    laws.difference_adds_back(piece.supplied(price, takes_ties), piece.start.value())
    laws.minus_itself_is_zero(piece.start.value())
    laws.adding_zero_changes_nothing(curve.supplied_by_first(index, price, takes_ties))
    if paying_pieces_stop(curve, price, takes_ties, index) {
      supply_ends_at(curve, price, takes_ties, index, x)
    }
  }
}

proof fn supplied_is_supply_end(curve: Curve, price: Rational, takes_ties: Bool) {
  claim is_supply_end(curve, price, takes_ties, curve.supplied(price, takes_ties))

  count = curve.pieces.size
  pieces_supply_in_turn(curve, count, price, takes_ties)
  if pays_to_end(curve.pieces[count - 1], price, takes_ties) {
    supply_ends_at(curve, price, takes_ties, count, curve.high())
  }
}

internal proof fn Curve.supplies_all_at(self, price: Rational) {
  require @pieces[@pieces.size - 1].slope(@high()).at_most(price)
  claim @supplied(price, true) == @high()

  pieces_supply_in_turn(self, @pieces.size, price, true)
}

internal proof fn Curve.piece_is_convex(self, index: Int) {
  require 0 <= index < @pieces.size

  spec piece = @pieces[index]

  claim zero().at_most(piece.quadratic.value()) and piece.start.value().at_most(piece.end.value())
  claim piece.quadratic.value() == zero() or piece.start.value().below(piece.end.value())
}

internal proof fn Curve.supplies_the_best(self, price: Rational) {
  spec (least, most) = (@supplied(price, false), @supplied(price, true))

  claim @low().at_most(least) and least.at_most(most) and most.at_most(@high())
  claim every x: Rational {
    (least.at_most(x) and x.at_most(most)) == @earns_most(x, price)
  }

  supplied_is_supply_end(self, price, false)
  best_amounts_lie_between(self, price, least, most)
}

proof fn dearer_buys_more(
  x: Rational,
  y: Rational,
  x_cost: Rational,
  y_cost: Rational,
  cheap: Rational,
  dear: Rational,
) {
  require cheap.below(dear), cheap.times(y).minus(y_cost).at_most(cheap.times(x).minus(x_cost))
  require dear.times(x).minus(x_cost).at_most(dear.times(y).minus(y_cost))
  claim x.at_most(y)

  prove dear.minus(cheap).times(x).at_most(dear.minus(cheap).times(y)) by {
    laws.as_integers([x, y, cheap, dear], [x_cost, y_cost], [])
  }
}

internal proof fn Curve.supply_never_falls(self, cheap: Rational, dear: Rational) {
  require cheap.below(dear)
  claim @supplied(cheap, true).at_most(@supplied(dear, false))

  (x, y) = (@supplied(cheap, true), @supplied(dear, false))
  supplied_is_supply_end(self, cheap, true)
  supplied_is_supply_end(self, dear, false)
  dearer_buys_more(x, y, @cost(x), @cost(y), cheap, dear)
}
