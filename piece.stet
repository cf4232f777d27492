// One straight or quadratic stretch of a cost curve.

part proofs/piece

import ./fraction { Fraction }
import ./rational as laws { Rational, ratio, zero }

// An amount x from `start` to `end` costs constant + linear * x + quadratic * x^2 in all. That x is
// the whole amount, and not just the part beyond `start`.
pub data Piece {
  start: Fraction,
  end: Fraction,
  constant: Fraction = Fraction(0),
  linear: Fraction = Fraction(0),
  quadratic: Fraction = Fraction(0),
}

// Returns the piece whose slope moves evenly from `start_slope` to `end_slope`.
internal fn Piece.of_slopes(
  start: Fraction,
  end: Fraction,
  start_cost: Fraction,
  start_slope: Fraction,
  end_slope: Fraction,
) -> Piece {
  proved require start.value().below(end.value())
  claim result.start == start and result.end == end
  claim result.cost(start.value()) == start_cost.value()
  claim result.slope(start.value()) == start_slope.value()
    and result.slope(end.value()) == end_slope.value()

  proof twice_the_width(start.value(), end.value())
  quadratic = end_slope.sub(start_slope).div(end.sub(start).mul(Fraction(2)))
  bend = quadratic.mul(start)
  linear = start_slope.sub(bend.mul(Fraction(2)))
  constant = start_cost.sub(start.mul(start_slope.sub(bend)))
  piece = Piece { start, end, constant, linear, quadratic }
  proof slopes_are_met(piece, start_cost.value(), start_slope.value(), end_slope.value())
  piece
}

internal fn Piece.cost_at(self, amount: Fraction) -> Fraction {
  claim result.value() == @cost(amount.value())

  @constant.add(amount.mul(@linear.add(@quadratic.mul(amount))))
}

internal fn Piece.slope_at(self, amount: Fraction) -> Fraction {
  claim result.value() == @slope(amount.value())

  proof laws.times_zero_is_zero(amount.value().plus(amount.value()))
  proof laws.adding_zero_changes_nothing(@linear.value())
  if @quadratic.is_zero() { return @linear }

  // Doubling a long fraction is much quicker than adding it to itself.
  proof laws.doubling(amount.value())
  @linear.add(@quadratic.mul(amount.mul(Fraction(2))))
}

internal fn Piece.amount_at_slope(self, slope: Fraction) -> Fraction {
  require not @quadratic.is_zero()
  claim @slope(result.value()) == slope.value()

  proof laws.doubling(@quadratic.value())
  proof laws.double_is_zero(@quadratic.value())
  amount = slope.sub(@linear).div(@quadratic.mul(Fraction(2)))
  proof slope_is_reached(self, amount.value(), slope.value())
  amount
}

internal fn Piece.has_formula_of(self, other: Piece) -> Bool {
  claim result == @shares_formula(other)

  proof @constant.equals_by_value(other.constant)
  proof @linear.equals_by_value(other.linear)
  proof @quadratic.equals_by_value(other.quadratic)
  @constant == other.constant and @linear == other.linear and @quadratic == other.quadratic
}

// Returns the sum over the stretch that the two pieces share, or none if that has no width.
internal fn Piece.add(self, other: Piece) -> Piece? {
  spec shared_start = @start.value().max(other.start.value())
  spec shared_end = @end.value().min(other.end.value())

  claim (result is not none) == shared_start.below(shared_end)
  claim if result is some(sum) {
    sum.start.value() == shared_start
      and sum.end.value() == shared_end
      and sum.is_sum_of(self, other)
  }

  start = @start.max(other.start)
  end = @end.min(other.end)
  if end.is_at_most(start) { return none }

  Piece {
    start,
    end,
    constant: @constant.add(other.constant),
    linear: @linear.add(other.linear),
    quadratic: @quadratic.add(other.quadratic),
  }
}

// Claims are written in terms of these definitions, which are never compiled.

internal inline spec fn Piece.covers(self, x: Rational) -> Bool {
  @start.value().at_most(x) and x.at_most(@end.value())
}

internal spec fn Piece.cost(self, x: Rational) -> Rational {
  @constant.value().plus(x.times(@linear.value().plus(@quadratic.value().times(x))))
}

internal spec fn Piece.slope(self, x: Rational) -> Rational {
  @linear.value().plus(@quadratic.value().times(x.plus(x)))
}

internal spec fn Piece.profit(self, x: Rational, price: Rational) -> Rational {
  price.times(x).minus(@cost(x))
}

internal inline spec fn is_paying(slope: Rational, price: Rational, takes_ties: Bool) -> Bool {
  if takes_ties { slope.at_most(price) } else { slope.below(price) }
}

// The amount along this piece beyond which no unit is worth making.
internal spec fn Piece.supplied(self, price: Rational, takes_ties: Bool) -> Rational {
  (start, end) = (@start.value(), @end.value())
  if is_paying(@slope(end), price, takes_ties) { return end }
  if not is_paying(@slope(start), price, takes_ties) { return start }
  price.minus(@linear.value()).divided_by(@quadratic.value().plus(@quadratic.value()))
}

internal spec fn Piece.shares_formula(self, other: Piece) -> Bool {
  @constant.value() == other.constant.value()
    and @linear.value() == other.linear.value()
    and @quadratic.value() == other.quadratic.value()
}

internal spec fn Piece.is_sum_of(self, left: Piece, right: Piece) -> Bool {
  @constant.value() == left.constant.value().plus(right.constant.value())
    and @linear.value() == left.linear.value().plus(right.linear.value())
    and @quadratic.value() == left.quadratic.value().plus(right.quadratic.value())
}
