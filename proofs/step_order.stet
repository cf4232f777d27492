// How two splits in steps compare. A split's prices and cost only depend on sums over the sources,
// so their order doesn't matter, and a total's cost follows from any price that clears it.

part of pool

// The claims of `split_in_steps` that these proofs start from.
spec fn StepSplit.is_of(self, sources: [Curve], total: Rational, step: Rational) -> Bool {
  (shares, count) = (values(@shares), steps_within(total, step))
  is_multiple_in_reach(total, sources, step)
    and meets_in_steps(sources, shares, total, step)
    and @cost.value() == cost_of(sources, shares)
    and is_price_of_reaching(@last_price, sources, count, step)
    and is_price_of_reaching(@next_price, sources, count + 1, step)
    and suits_clearing_prices(sources, shares, total, step)
    and if @last_price is some(last) {
      follows_tie_rule(sources, counts_of(shares, step), last.value(), step)
    }
}

proof fn split_costs_the_floor(
  sources: [Curve],
  split: StepSplit,
  total: Rational,
  price: Rational,
  step: Rational,
) {
  require split.is_of(sources, total, step)
  require clears_in_steps(sources, steps_within(total, step), price, step)
  claim split.cost.value() == cost_floor(sources, total, price, step)

  costs_have_a_floor(sources, values(split.shares), total, price, step)
}

proof fn step_has_one_price(
  sources: [Curve],
  a: Fraction?,
  b: Fraction?,
  count: Int,
  step: Rational,
) {
  require all_take_steps(sources, step)
  require is_price_of_reaching(a, sources, count, step),
    is_price_of_reaching(b, sources, count, step)
  claim a == b

  if a is some(p) and b is some(q) {
    if p.value() != q.value() {
      pool_supply_never_falls(sources, p.value().min(q.value()), p.value().max(q.value()), step)
    }

    p.equals_by_value(q)
  }
}

proof fn floor_rises_by_pay(total: Rational, step: Rational, price: Rational, profit: Rational) {
  claim price.times(step)
    .equals(price.times(total.plus(step)).minus(profit).minus(price.times(total).minus(profit)))

  laws.as_integers([total, step, price], [profit], [])
}

proof fn one_price_lies_between(
  sources: [Curve],
  lower: StepSplit,
  upper: StepSplit,
  less: Rational,
  more: Rational,
  step: Fraction,
) {
  spec size = step.value()

  require more == less.plus(size),
    lower.is_of(sources, less, size),
    upper.is_of(sources, more, size)

  claim are_a_step_apart(lower, upper, step)

  count = steps_within(less, size)
  multiples.next_multiple(count, size)
  multiples.multiple_has_its_count(count + 1, size)
  step_has_one_price(sources, lower.next_price, upper.last_price, count + 1, size)
  if upper.last_price is some(price) {
    split_costs_the_floor(sources, lower, less, price.value(), size)
    split_costs_the_floor(sources, upper, more, price.value(), size)
    floor_rises_by_pay(
      less,
      size,
      price.value(),
      sum_of(best_profits(sources, price.value(), size)),
    )
  }
}

proof fn reach_ignores_order(a: [Curve], b: [Curve], step: Rational) {
  require is_permutation(a, b), all_take_steps(a, step)
  claim all_take_steps(b, step)
  claim fewest_counts(a, step).sum() == fewest_counts(b, step).sum()
  claim most_counts(a, step).sum() == most_counts(b, step).sum()
}

proof fn step_supply_ignores_order(a: [Curve], b: [Curve], price: Rational, step: Rational) {
  require is_permutation(a, b)
  claim counts_supplied(a, price, step, false).sum() == counts_supplied(b, price, step, false).sum()
  claim counts_supplied(a, price, step, true).sum() == counts_supplied(b, price, step, true).sum()
  claim sum_of(best_profits(a, price, step)) == sum_of(best_profits(b, price, step))

  terms_ignore_order(a, b, source => source.best_profit(price, step))
}

proof fn same_sources_same_prices(
  a: [Curve],
  b: [Curve],
  first: StepSplit,
  second: StepSplit,
  total: Rational,
  step: Rational,
) {
  require is_permutation(a, b), first.is_of(a, total, step), second.is_of(b, total, step)
  claim have_same_cost_and_prices(first, second)

  count = steps_within(total, step)
  reach_ignores_order(a, b, step)
  if first.last_price is some(last) { step_supply_ignores_order(a, b, last.value(), step) }
  if first.next_price is some(next) { step_supply_ignores_order(a, b, next.value(), step) }
  step_has_one_price(b, first.last_price, second.last_price, count, step)
  step_has_one_price(b, first.next_price, second.next_price, count + 1, step)

  price = (first.last_price else first.next_price else first.cost).value()
  supply_is_within_reach(a, price, step)
  step_supply_ignores_order(a, b, price, step)
  split_costs_the_floor(a, first, total, price, step)
  split_costs_the_floor(b, second, total, price, step)
  first.cost.equals_by_value(second.cost)
}

// A count is its steps below the price and the whole part of its portion, or one more.
proof fn count_is_near_portion(counts: [Int], lows: [Int], highs: [Int], at: Int) {
  require is_apportioned_between(counts, lows, highs), 0 <= at < counts.size

  spec part = whole_part(counts.sum() - lows.sum(), highs[at] - lows[at], highs.sum() - lows.sum())

  claim 0 <= counts[at] - lows[at] - part <= 1
}

proof fn same_source_near_share(
  a: [Curve],
  b: [Curve],
  first: StepSplit,
  second: StepSplit,
  total: Rational,
  step: Rational,
  i: Int,
  j: Int,
) {
  require is_permutation(a, b), first.is_of(a, total, step), second.is_of(b, total, step)
  require 0 <= i < a.size, 0 <= j < b.size, a[i] == b[j]
  claim first.shares[i].value().at_most(second.shares[j].value().plus(step))

  (mine, theirs) = (counts_of(values(first.shares), step), counts_of(values(second.shares), step))
  same_sources_same_prices(a, b, first, second, total, step)
  met_total_is_in_reach(a, values(first.shares), total, step)
  met_total_is_in_reach(b, values(second.shares), total, step)
  if first.last_price is some(last) {
    price = last.value()
    step_supply_ignores_order(a, b, price, step)
    count_is_near_portion(
      mine,
      counts_supplied(a, price, step, false),
      counts_supplied(a, price, step, true),
      i,
    )
    count_is_near_portion(
      theirs,
      counts_supplied(b, price, step, false),
      counts_supplied(b, price, step, true),
      j,
    )
  }

  prove mine[i] <= theirs[j] + 1
  prove values(first.shares)[i] == multiple(mine[i], step)
    and values(second.shares)[j] == multiple(theirs[j], step)
  multiples.next_multiple(theirs[j], step)
}
