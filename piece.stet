// One straight or quadratic stretch of a cost curve.

import ./fraction { Fraction }

// An amount x from `start` to `end` costs constant + linear * x + quadratic * x^2 in all. That x is
// the whole amount, and not just the part beyond `start`.
pub data Piece {
  start: Fraction,
  end: Fraction,
  constant: Fraction = Fraction(0),
  linear: Fraction = Fraction(0),
  quadratic: Fraction = Fraction(0),
}

internal fn Piece.cost_at(self, amount: Fraction) -> Fraction {
  @constant.add(amount.mul(@linear.add(@quadratic.mul(amount))))
}

internal fn Piece.slope_at(self, amount: Fraction) -> Fraction {
  @linear.add(@quadratic.mul(amount.add(amount)))
}

internal fn Piece.has_formula_of(self, other: Piece) -> Bool {
  @constant == other.constant and @linear == other.linear and @quadratic == other.quadratic
}
