// How a piece's slope and profit change along it.

part of piece

// Every number is written over the denominator d.
spec fn is_over(piece: Piece, d: Int, a: Int, b: Int, c: Int) -> Bool {
  d > 0
    and piece.quadratic.value() == ratio(a, d)
    and piece.linear.value() == ratio(b, d)
    and piece.constant.value() == ratio(c, d)
}

proof fn slope_over(piece: Piece, d: Int, a: Int, b: Int, c: Int, x: Int) {
  require is_over(piece, d, a, b, c)
  claim piece.slope(ratio(x, d)) == ratio(b * d + a * (x + x), d * d)

  laws.same_bottom(x, x, d)
  laws.ratio_times(a, d, x + x, d)
  laws.factor_cancels(b, d, d)
  laws.same_bottom(b * d, a * (x + x), d * d)
}

proof fn cost_over(piece: Piece, d: Int, a: Int, b: Int, c: Int, x: Int) {
  require is_over(piece, d, a, b, c)
  claim piece.cost(ratio(x, d)) == ratio(c * (d * d) + x * (b * d + a * x), d * (d * d))

  laws.ratio_times(a, d, x, d)
  laws.factor_cancels(b, d, d)
  laws.same_bottom(b * d, a * x, d * d)
  laws.ratio_times(x, d, b * d + a * x, d * d)
  laws.factor_cancels(c, d, d * d)
  laws.same_bottom(c * (d * d), x * (b * d + a * x), d * (d * d))
}

spec fn scaled_profit(d: Int, a: Int, b: Int, c: Int, p: Int, x: Int) -> Int {
  p * d * x - (c * (d * d) + x * (b * d + a * x))
}

proof fn profit_over(piece: Piece, d: Int, a: Int, b: Int, c: Int, p: Int, x: Int) {
  require is_over(piece, d, a, b, c)
  claim piece.profit(ratio(x, d), ratio(p, d))
    == ratio(scaled_profit(d, a, b, c, p, x), d * (d * d))

  cost_over(piece, d, a, b, c, x)
  laws.factor_cancels(p, d, d)
  laws.ratio_times(p * d, d * d, x, d)
  laws.same_bottom(p * d * x, c * (d * d) + x * (b * d + a * x), d * (d * d))
}

// Going from x up to y gains the distance times the gap between the price and the mean slope.
proof fn gain_in_integers(d: Int, a: Int, b: Int, c: Int, p: Int, x: Int, y: Int) {
  require a >= 0, x <= y

  spec gain = scaled_profit(d, a, b, c, p, y) - scaled_profit(d, a, b, c, p, x)
  spec (first, last) = (b * d + a * (x + x), b * d + a * (y + y))

  claim first <= last and (first < last) == (x < y and a > 0)
  claim if last <= p * d {
    gain >= 0 and if x < y and first < p * d { gain > 0 }
  }

  claim if p * d <= first {
    gain <= 0 and if x < y and p * d < last { gain < 0 }
  }

  // The mean slope is halfway between the first and the last.
  prove 2 * gain == (y - x) * (2 * p * d - first - last)
}

// From x up to y, the slope doesn't fall. The profit rises while the slope is under the price, and
// falls once it's over.
spec fn moves_convexly(piece: Piece, price: Rational, x: Rational, y: Rational) -> Bool {
  (first, last) = (piece.slope(x), piece.slope(y))
  (before, after) = (piece.profit(x, price), piece.profit(y, price))
  first.at_most(last)
    and first.below(last) == (x.below(y) and zero().below(piece.quadratic.value()))
    and (if last.at_most(price) { before.at_most(after) })
    and (if last.at_most(price) and x.below(y) and first.below(price) { before.below(after) })
    and (if price.at_most(first) { after.at_most(before) })
    and (if price.at_most(first) and x.below(y) and price.below(last) { after.below(before) })
}

proof fn moves_convexly_over(piece: Piece, d: Int, a: Int, b: Int, c: Int, p: Int, x: Int, y: Int) {
  require is_over(piece, d, a, b, c)
  require zero().at_most(ratio(a, d)), ratio(x, d).at_most(ratio(y, d))
  claim moves_convexly(piece, ratio(p, d), ratio(x, d), ratio(y, d))

  laws.factor_cancels(0, 1, d)
  laws.same_bottom(0, a, d)
  laws.same_bottom(x, y, d)
  gain_in_integers(d, a, b, c, p, x, y)

  (first, last) = (b * d + a * (x + x), b * d + a * (y + y))
  slope_over(piece, d, a, b, c, x)
  slope_over(piece, d, a, b, c, y)
  laws.factor_cancels(p, d, d)
  laws.same_bottom(first, last, d * d)
  laws.same_bottom(first, p * d, d * d)
  laws.same_bottom(last, p * d, d * d)

  profit_over(piece, d, a, b, c, p, x)
  profit_over(piece, d, a, b, c, p, y)
  laws.same_bottom(scaled_profit(d, a, b, c, p, x), scaled_profit(d, a, b, c, p, y), d * (d * d))
}

internal proof fn Piece.is_convex_between(self, price: Rational, x: Rational, y: Rational) {
  require zero().at_most(@quadratic.value()), x.at_most(y)
  claim moves_convexly(self, price, x, y)

  terms = [@quadratic.value(), @linear.value(), @constant.value(), price, x, y]
  d = laws.common_bottom(terms)
  laws.share_a_bottom(terms)
  moves_convexly_over(
    self,
    d,
    terms[0].top_over(d),
    terms[1].top_over(d),
    terms[2].top_over(d),
    price.top_over(d),
    x.top_over(d),
    y.top_over(d),
  )
}

proof fn slope_is_reached(piece: Piece, x: Rational, slope: Rational) {
  require x.times(piece.quadratic.value().plus(piece.quadratic.value()))
    == slope.minus(piece.linear.value())
  claim piece.slope(x) == slope

  terms = [piece.quadratic.value(), piece.linear.value(), piece.constant.value(), x, slope]
  d = laws.common_bottom(terms)
  laws.share_a_bottom(terms)
  (a, b, c) = (terms[0].top_over(d), terms[1].top_over(d), terms[2].top_over(d))
  (n, s) = (terms[3].top_over(d), terms[4].top_over(d))
  slope_over(piece, d, a, b, c, n)
  laws.same_bottom(a, a, d)
  laws.same_bottom(s, b, d)
  laws.ratio_times(n, d, a + a, d)
  laws.factor_cancels(s - b, d, d)
  laws.same_bottom(n * (a + a), (s - b) * d, d * d)
  laws.factor_cancels(s, d, d)
}

internal proof fn Piece.costs_add_up(self, left: Piece, right: Piece, x: Rational) {
  require @is_sum_of(left, right)
  claim @cost(x) == left.cost(x).plus(right.cost(x))

  (a, b, c) = (left.quadratic.value(), left.linear.value(), left.constant.value())
  (d, e, f) = (right.quadratic.value(), right.linear.value(), right.constant.value())
  laws.products_distribute(x, a, d)
  laws.sums_regroup(b, e, a.times(x), d.times(x))
  laws.products_distribute(x, b.plus(a.times(x)), e.plus(d.times(x)))
  laws.sums_regroup(c, f, x.times(b.plus(a.times(x))), x.times(e.plus(d.times(x))))
}

internal proof fn Piece.slopes_add_up(self, left: Piece, right: Piece, x: Rational) {
  require @is_sum_of(left, right)
  claim @slope(x) == left.slope(x).plus(right.slope(x))

  (a, d) = (left.quadratic.value(), right.quadratic.value())
  laws.products_distribute(x.plus(x), a, d)
  laws.sums_regroup(
    left.linear.value(),
    right.linear.value(),
    a.times(x.plus(x)),
    d.times(x.plus(x)),
  )
}

// The slope of the chord from x to y.
internal spec fn Piece.mean_slope(self, x: Rational, y: Rational) -> Rational {
  @linear.value().plus(@quadratic.value().times(x.plus(y)))
}

internal proof fn Piece.cost_rises_by(self, x: Rational, y: Rational) {
  claim @cost(y).minus(@cost(x)).equals(y.minus(x).times(@mean_slope(x, y)))

  laws.as_integers([x, y, @quadratic.value()], [@linear.value()], [@constant.value()])
}

internal proof fn Piece.three_costs_settle(
  self,
  other: Piece,
  x: Rational,
  y: Rational,
  z: Rational,
) {
  require x.below(y), y.below(z)
  require @cost(x) == other.cost(x), @cost(y) == other.cost(y), @cost(z) == other.cost(z)
  claim @shares_formula(other)

  prove @mean_slope(x, y) == other.mean_slope(x, y) by {
    @cost_rises_by(x, y)
    other.cost_rises_by(x, y)
    laws.width_cancels(x, y, @mean_slope(x, y), other.mean_slope(x, y))
  }

  prove @mean_slope(x, z) == other.mean_slope(x, z) by {
    @cost_rises_by(x, z)
    other.cost_rises_by(x, z)
    laws.width_cancels(x, z, @mean_slope(x, z), other.mean_slope(x, z))
  }

  (a, b, c) = (@quadratic.value(), @linear.value(), @constant.value())
  (d, e, f) = (other.quadratic.value(), other.linear.value(), other.constant.value())
  prove z.minus(y).times(a).equals(z.minus(y).times(d)) by {
    laws.as_integers([x, y, z, a, d], [b, e], [])
  }

  laws.width_cancels(y, z, a, d)
  prove b.equals(e)
  prove c.equals(f) by { laws.as_integers([x, a], [b], [c, f]) }
}

internal proof fn Piece.level_cost(self, x: Rational) {
  require @linear.value() == zero(), @quadratic.value() == zero()
  claim @cost(x) == @constant.value() and @slope(x) == zero()

  laws.times_zero_is_zero(x)
  laws.times_zero_is_zero(x.plus(x))
  laws.adding_zero_changes_nothing(@constant.value())
  laws.adding_zero_changes_nothing(zero())
}

internal proof fn Piece.supplies_within(self, price: Rational, takes_ties: Bool) {
  require zero().at_most(@quadratic.value()), @start.value().at_most(@end.value())

  spec x = @supplied(price, takes_ties)

  claim @covers(x)
  claim if is_paying(@slope(@start.value()), price, takes_ties)
      and not is_paying(@slope(@end.value()), price, takes_ties) {
    @slope(x) == price
  }

  (start, end, a) = (@start.value(), @end.value(), @quadratic.value())
  @is_convex_between(price, start, end)
  if is_paying(@slope(start), price, takes_ties) and not is_paying(@slope(end), price, takes_ties) {
    prove zero().below(a.plus(a)) by { laws.as_integers([a], [], []) }
    slope_is_reached(self, x, price)
    if x.below(start) { @is_convex_between(price, x, start) }
    if end.below(x) { @is_convex_between(price, end, x) }
  }
}

proof fn twice_the_width(start: Rational, end: Rational) {
  require start.below(end)
  claim zero().below(end.minus(start).times(ratio(2, 1)))
}

proof fn slopes_are_met(piece: Piece, cost: Rational, first: Rational, last: Rational) {
  spec (start, end) = (piece.start.value(), piece.end.value())
  spec (a, b, c) = (piece.quadratic.value(), piece.linear.value(), piece.constant.value())

  require a.times(end.minus(start).times(ratio(2, 1))) == last.minus(first)
  require b == first.minus(a.times(start).times(ratio(2, 1)))
  require c == cost.minus(start.times(first.minus(a.times(start))))

  claim piece.cost(start).equals(cost)
  claim piece.slope(start).equals(first) and piece.slope(end).equals(last)

  laws.doubling(end.minus(start))
  laws.doubling(a.times(start))
  laws.as_integers([start, end, a], [first, last], [cost])
}

// The slope rises at a steady rate, so the cost from the start to x is a trapezoid's area.
internal proof fn Piece.cost_is_area(self, x: Rational) {
  spec start = @start.value()
  spec mean = laws.halfway(@slope(start), @slope(x))

  claim @cost(x).equals(@cost(start).plus(x.minus(start).times(mean)))

  prove mean.equals(@mean_slope(start, x)) by {
    laws.as_integers([start, x, @quadratic.value()], [@linear.value(), mean], [])
  }

  @cost_rises_by(start, x)
  laws.difference_adds_back(@cost(x), @cost(start))
}

internal proof fn Piece.end_cost_is_area(self, mean: Rational) {
  spec (start, end) = (@start.value(), @end.value())

  require mean.times(ratio(2, 1)) == @slope(start).plus(@slope(end))

  claim @cost(end) == @cost(start).plus(end.minus(start).times(mean))

  half = laws.halfway(@slope(start), @slope(end))
  laws.doubling(mean)
  prove mean.equals(half) by { laws.as_integers([mean, half], [], []) }
  @cost_is_area(end)
}

internal proof fn Piece.slope_rises_by(self, x: Rational, y: Rational) {
  claim @slope(y)
    .minus(@slope(x))
    .equals(y.minus(x).times(@quadratic.value().plus(@quadratic.value())))

  laws.as_integers([x, y, @quadratic.value()], [@linear.value()], [])
}

internal proof fn Piece.bends_as_its_slopes_do(self) {
  require @start.value().below(@end.value())

  spec (first, last) = (@slope(@start.value()), @slope(@end.value()))

  claim zero().at_most(@quadratic.value()) == first.at_most(last)
  claim @quadratic.value().at_most(zero()) == last.at_most(first)

  laws.as_integers([@start.value(), @end.value(), @quadratic.value()], [@linear.value()], [])
}

internal proof fn Piece.straight_cost(self, slope: Rational, x: Rational) {
  spec start = @start.value()

  require start.below(@end.value()), @slope(start) == slope, @slope(@end.value()) == slope

  claim @quadratic.value() == zero()
  claim @cost(x).equals(@cost(start).plus(x.minus(start).times(slope)))

  @bends_as_its_slopes_do()
  laws.as_integers([start, x], [@linear.value()], [@constant.value()])
}

internal proof fn Piece.slopes_are_in_proportion(self, x: Rational) {
  spec (start, end) = (@start.value(), @end.value())

  claim laws.is_in_proportion(start, x, end, @slope(start), @slope(x), @slope(end))

  @slope_rises_by(start, x)
  @slope_rises_by(start, end)
  laws.factors_swap(x.minus(start), end.minus(start), @quadratic.value().plus(@quadratic.value()))
}
