// Why a source's steps never get cheaper, and so the ones that pay at a price are its first ones.

part of curve

internal proof fn Curve.allows_counts(self, count: Int, step: Rational) {
  require zero().below(step)
  claim @allows(multiple(count, step)) == (@fewest_steps(step) <= count <= @most_steps(step))
}

proof fn rate_breaks_even(
  x: Rational,
  y: Rational,
  x_cost: Rational,
  y_cost: Rational,
  rate: Rational,
  price: Rational,
) {
  require x.below(y), rate.times(y.minus(x)) == y_cost.minus(x_cost)

  spec (before, after) = (price.times(x).minus(x_cost), price.times(y).minus(y_cost))

  claim rate.at_most(price) == before.at_most(after)
  claim price.at_most(rate) == after.at_most(before)

  laws.width_cancels(x, y, rate, price)
  laws.as_integers([x, y, rate, price], [x_cost, y_cost], [])
}

// A step adds to the profit just if it's priced below what a unit sells for.
proof fn step_breaks_even(curve: Curve, count: Int, step: Rational, price: Rational) {
  require zero().below(step)

  spec (x, y) = (multiple(count, step), multiple(count + 1, step))
  spec rate = curve.step_price(count, step)

  claim rate.at_most(price) == curve.profit(x, price).at_most(curve.profit(y, price))
  claim price.at_most(rate) == curve.profit(y, price).at_most(curve.profit(x, price))

  multiples.next_multiple(count, step)
  rate_breaks_even(x, y, curve.cost(x), curve.cost(y), rate, price)
}

proof fn step_is_between_slopes(curve: Curve, count: Int, step: Rational) {
  require zero().below(step), curve.has_step(count, step)

  spec (x, y) = (multiple(count, step), multiple(count + 1, step))

  claim curve.allows(x) and curve.slope(x).at_most(curve.step_price(count, step))
  claim curve.allows(y) and curve.step_price(count, step).at_most(curve.slope(y))

  curve.earns_most_at_slope(x)
  curve.earns_most_at_slope(y)
  step_breaks_even(curve, count, step, curve.slope(x))
  step_breaks_even(curve, count, step, curve.slope(y))
}

proof fn paying_steps_come_first(
  curve: Curve,
  end: Int,
  price: Rational,
  step: Rational,
  takes_ties: Bool,
) {
  require zero().below(step), curve.fewest_steps(step) <= end <= curve.most_steps(step)
  decreases end - curve.fewest_steps(step)

  spec stop = curve.steps_supplied_before(end, price, step, takes_ties)

  claim curve.fewest_steps(step) <= stop <= end
  claim every count in curve.fewest_steps(step)..end {
    is_paying(curve.step_price(count, step), price, takes_ties) == (count < stop)
  }

  if end > curve.fewest_steps(step) {
    paying_steps_come_first(curve, end - 1, price, step, takes_ties)
    if end - 1 > curve.fewest_steps(step) {
      step_is_between_slopes(curve, end - 2, step)
      step_is_between_slopes(curve, end - 1, step)

      // The slope where the two steps meet lies between their prices.
      prove curve.step_price(end - 2, step).at_most(curve.step_price(end - 1, step))
    }
  }
}

// The step from this count pays just if the supply takes it.
internal proof fn Curve.supplies_paying_step(
  self,
  count: Int,
  price: Rational,
  step: Rational,
  takes_ties: Bool,
) {
  require @takes_steps_of(step)

  spec stop = @steps_supplied(price, step, takes_ties)

  claim @fewest_steps(step) <= stop <= @most_steps(step)
  claim if @has_step(count, step) {
    is_paying(@step_price(count, step), price, takes_ties) == (count < stop)
  }

  paying_steps_come_first(self, @most_steps(step), price, step, takes_ties)
}

internal proof fn Curve.steps_supplied_never_fall(
  self,
  cheap: Rational,
  dear: Rational,
  step: Rational,
) {
  require @takes_steps_of(step), cheap.at_most(dear)

  spec (low, high) = (@steps_supplied(cheap, step, false), @steps_supplied(cheap, step, true))

  claim @fewest_steps(step) <= low <= high <= @most_steps(step)
  claim if cheap.below(dear) { high <= @steps_supplied(dear, step, false) }

  @supplies_paying_step(high, cheap, step, false)
  @supplies_paying_step(high, cheap, step, true)
  @supplies_paying_step(high - 1, cheap, step, true)
  @supplies_paying_step(high - 1, dear, step, false)
}

// An amount whose slope is on the other side of the price from `end` would have to be `end` itself.
proof fn slope_sides_with_end(
  curve: Curve,
  price: Rational,
  takes_ties: Bool,
  end: Rational,
  x: Rational,
) {
  require is_supply_end(curve, price, takes_ties, end), curve.allows(x)

  spec slope = curve.slope(x)

  claim if (x.at_most(end) and price.at_most(slope)) or (end.at_most(x) and slope.at_most(price)) {
    curve.profit(end, price).at_most(curve.profit(x, price))
  }

  curve.earns_most_at_slope(x)
  if price.below(slope) {
    dearer_buys_more(end, x, curve.cost(end), curve.cost(x), price, slope)
  }

  if slope.below(price) {
    dearer_buys_more(x, end, curve.cost(x), curve.cost(end), slope, price)
  }
}

// A step within the ordinary supply pays, and one beyond it doesn't.
proof fn step_sides_with_end(
  curve: Curve,
  price: Rational,
  step: Rational,
  takes_ties: Bool,
  end: Rational,
  count: Int,
) {
  require is_supply_end(curve, price, takes_ties, end)
  require zero().below(step), curve.has_step(count, step)

  spec (x, y) = (multiple(count, step), multiple(count + 1, step))

  claim if y.at_most(end) { is_paying(curve.step_price(count, step), price, takes_ties) }
  claim if end.at_most(x) {
    not is_paying(curve.step_price(count, step), price, takes_ties)
  }

  step_is_between_slopes(curve, count, step)
  step_breaks_even(curve, count, step, price)
  slope_sides_with_end(curve, price, takes_ties, end, x)
  slope_sides_with_end(curve, price, takes_ties, end, y)
}

proof fn steps_stop_near(
  curve: Curve,
  price: Rational,
  step: Rational,
  takes_ties: Bool,
  end: Rational,
  count: Int,
) {
  require is_supply_end(curve, price, takes_ties, end), curve.takes_steps_of(step)
  require count == steps_within(end, step)

  spec takes_next = multiple(count, step).below(curve.low())
    or (curve.has_step(count, step) and is_paying(curve.step_price(count, step), price, takes_ties))

  claim curve.steps_supplied(price, step, takes_ties) == if takes_next { count + 1 } else { count }

  prove curve.fewest_steps(step) - 1 <= count <= curve.most_steps(step)
  curve.supplies_paying_step(count - 1, price, step, takes_ties)
  curve.supplies_paying_step(count, price, step, takes_ties)
  curve.supplies_paying_step(count + 1, price, step, takes_ties)
  if curve.has_step(count - 1, step) {
    step_sides_with_end(curve, price, step, takes_ties, end, count - 1)
  }

  if curve.has_step(count + 1, step) {
    step_sides_with_end(curve, price, step, takes_ties, end, count + 1)
  }
}

internal spec fn Curve.best_profit(self, price: Rational, step: Rational) -> Rational {
  @profit(multiple(@steps_supplied(price, step, false), step), price)
}

// The profit rises up to the best counts, is level among them, and then falls.
internal proof fn Curve.best_counts_earn_most(self, count: Int, price: Rational, step: Rational) {
  require zero().below(step), @fewest_steps(step) <= count <= @most_steps(step)

  spec low = @steps_supplied(price, step, false)
  spec profit = @profit(multiple(count, step), price)

  decreases max(count - low, low - count)

  claim profit.at_most(@best_profit(price, step))
  claim (profit == @best_profit(price, step)) == @is_best_count(count, price, step)

  @steps_supplied_never_fall(price, price, step)
  if count < low {
    @best_counts_earn_most(count + 1, price, step)
    @supplies_paying_step(count, price, step, false)
    step_breaks_even(self, count, step, price)
  } else if count > low {
    @best_counts_earn_most(count - 1, price, step)
    @supplies_paying_step(count - 1, price, step, false)
    @supplies_paying_step(count - 1, price, step, true)
    step_breaks_even(self, count - 1, step, price)
  }
}

internal proof fn Curve.multiple_earns_no_more(self, x: Rational, price: Rational, step: Rational) {
  require zero().below(step), @allows_in_steps(x, step)
  claim @profit(x, price).at_most(@best_profit(price, step))
  claim (@profit(x, price) == @best_profit(price, step))
    == @is_best_count(steps_within(x, step), price, step)

  @best_counts_earn_most(steps_within(x, step), price, step)
}

internal proof fn Curve.best_count_is_allowed(self, count: Int, price: Rational, step: Rational) {
  require @takes_steps_of(step), @is_best_count(count, price, step)
  claim @allows_in_steps(multiple(count, step), step)
  claim @profit(multiple(count, step), price) == @best_profit(price, step)

  @steps_supplied_never_fall(price, price, step)
  @best_counts_earn_most(count, price, step)
}

proof fn best_count_earns_most(curve: Curve, count: Int, price: Rational, step: Rational) {
  require curve.takes_steps_of(step), curve.is_best_count(count, price, step)
  claim curve.earns_most_in_steps(multiple(count, step), price, step)

  curve.best_count_is_allowed(count, price, step)
  prove every y: Rational {
    if curve.allows_in_steps(y, step) {
      curve.profit(y, price).at_most(curve.best_profit(price, step))
    }
  } by {
    curve.multiple_earns_no_more(y, price, step)
  }
}

proof fn best_multiples_lie_between(curve: Curve, price: Rational, step: Rational) {
  require curve.takes_steps_of(step)

  spec fewest = curve.steps_supplied(price, step, false)
  spec most = curve.steps_supplied(price, step, true)
  spec (low, high) = (multiple(fewest, step), multiple(most, step))

  claim curve.earns_most_in_steps(low, price, step) and curve.earns_most_in_steps(high, price, step)
  claim every x: Rational {
    (low.at_most(x) and x.at_most(high) and is_multiple(x, step))
      == curve.earns_most_in_steps(x, price, step)
  } by {
    count = steps_within(x, step)
    if curve.is_best_count(count, price, step) { best_count_earns_most(curve, count, price, step) }
    if curve.allows_in_steps(x, step) { curve.multiple_earns_no_more(x, price, step) }
  }

  curve.steps_supplied_never_fall(price, price, step)
}
