// Why two curves with the same costs have the same pieces.

part of curve

proof fn same_costs_have_same_range(a: Curve, b: Curve) {
  require a.costs_the_same_as(b)
  claim a.low() == b.low() and a.high() == b.high()

  cost_in_piece(a, 0, a.low())
  cost_in_piece(b, 0, b.low())
  prove a.allows(a.high()) and b.allows(b.high())
}

proof fn overlapping_pieces_share_formula(a: Curve, b: Curve, i: Int, j: Int) {
  require a.matches(b), 0 <= i < a.pieces.size, 0 <= j < b.pieces.size

  spec x = a.pieces[i].start.value().max(b.pieces[j].start.value())
  spec z = a.pieces[i].end.value().min(b.pieces[j].end.value())

  require x.below(z)

  claim a.pieces[i].shares_formula(b.pieces[j])

  y = laws.halfway(x, z)
  laws.halfway_is_between(x, z)
  prove every at in [x, y, z] { a.pieces[i].cost(at) == b.pieces[j].cost(at) } by {
    cost_in_piece(a, i, at)
  }

  a.pieces[i].three_costs_settle(b.pieces[j], x, y, z)
}

// If a's piece ended first, the next would have to have the same formula.
proof fn piece_ends_no_sooner(a: Curve, b: Curve, index: Int) {
  require a.costs_the_same_as(b), 0 <= index < a.pieces.size, index < b.pieces.size
  require a.low().below(a.high()), a.pieces[index].start.value() == b.pieces[index].start.value()
  claim a.pieces[index].shares_formula(b.pieces[index])
  claim b.pieces[index].end.value().at_most(a.pieces[index].end.value())

  same_costs_have_same_range(a, b)
  overlapping_pieces_share_formula(a, b, index, index)
  cost_in_piece(b, index, b.pieces[index].end.value())
  if a.pieces[index].end.value().below(b.pieces[index].end.value()) {
    overlapping_pieces_share_formula(a, b, index + 1, index)
  }
}

proof fn pieces_are_equal(a: Piece, b: Piece) {
  require a.start.value() == b.start.value(), a.end.value() == b.end.value(), a.shares_formula(b)
  claim a == b

  a.start.equals_by_value(b.start)
  a.end.equals_by_value(b.end)
  a.constant.equals_by_value(b.constant)
  a.linear.equals_by_value(b.linear)
  a.quadratic.equals_by_value(b.quadratic)
}

proof fn same_piece_at(a: Curve, b: Curve, index: Int) {
  require a.costs_the_same_as(b), a.low().below(a.high()), 0 <= index < a.pieces.size
  decreases index
  claim index < b.pieces.size and a.pieces[index] == b.pieces[index]

  same_costs_have_same_range(a, b)
  if index > 0 {
    same_piece_at(a, b, index - 1)
    prove continues(a.pieces[index - 1], a.pieces[index])
    cost_in_piece(a, index, a.pieces[index].end.value())
    prove index < b.pieces.size and continues(b.pieces[index - 1], b.pieces[index])
  }

  piece_ends_no_sooner(a, b, index)
  piece_ends_no_sooner(b, a, index)
  pieces_are_equal(a.pieces[index], b.pieces[index])
}

proof fn same_costs_have_same_pieces(a: Curve, b: Curve) {
  require a.costs_the_same_as(b)
  claim a == b

  same_costs_have_same_range(a, b)
  width_of_range(a)
  width_of_range(b)
  if a.low() == a.high() {
    x = a.low()
    cost_in_piece(a, 0, x)
    cost_in_piece(b, 0, x)
    a.pieces[0].level_cost(x)
    b.pieces[0].level_cost(x)
    pieces_are_equal(a.pieces[0], b.pieces[0])
  } else {
    same_piece_at(a, b, a.pieces.size - 1)
    same_piece_at(b, a, b.pieces.size - 1)
    prove every index in 0..a.pieces.size { a.pieces[index] == b.pieces[index] } by {
      same_piece_at(a, b, index)
    }
  }
}
