// Why a split in steps adds up, and why no other multiples are cheaper.

part of pool

proof fn amounts_add_up(counts: [Int], step: Rational, end: Int) {
  require 0 <= end <= counts.size
  decreases end
  claim sum_of_first(end, amounts_of(counts, step)) == multiple(counts[..end].sum(), step)

  if end == 0 {
    multiples.no_steps_are_zero(step)
  } else {
    amounts_add_up(counts, step, end - 1)
    multiples.multiples_add(counts[..end - 1].sum(), counts[end - 1], step)
  }
}

spec fn are_allowed_counts(sources: [Curve], counts: [Int], step: Rational) -> Bool {
  counts.size == sources.size and every index in 0..sources.size {
    sources[index].fewest_steps(step) <= counts[index] <= sources[index].most_steps(step)
  }
}

proof fn allowed_counts_meet(sources: [Curve], counts: [Int], step: Rational) {
  require zero().below(step), are_allowed_counts(sources, counts, step)

  spec shares = amounts_of(counts, step)

  claim meets_in_steps(sources, shares, multiple(counts.sum(), step), step)
  claim counts_of(shares, step) == counts

  amounts_add_up(counts, step, counts.size)
  prove every index in 0..sources.size {
    sources[index].allows(shares[index])
      and is_multiple(shares[index], step)
      and counts_of(shares, step)[index] == counts[index]
  } by {
    multiples.multiple_has_its_count(counts[index], step)
  }
}

proof fn met_total_is_in_reach(
  sources: [Curve],
  shares: [Rational],
  total: Rational,
  step: Rational,
) {
  require zero().below(step), meets_in_steps(sources, shares, total, step)

  spec counts = counts_of(shares, step)

  claim is_multiple_in_reach(total, sources, step) and steps_within(total, step) == counts.sum()
  claim if counts.sum() == fewest_counts(sources, step).sum() {
    counts == fewest_counts(sources, step)
  }

  prove every index in 0..sources.size {
    sources[index].fewest_steps(step) <= counts[index] <= sources[index].most_steps(step)
      and shares[index] == amounts_of(counts, step)[index]
  } by {
    sources[index].allows_counts(counts[index], step)
  }

  laws.same_sum(shares, amounts_of(counts, step))
  amounts_add_up(counts, step, counts.size)
  counts_are_in_order(fewest_counts(sources, step), counts)
  counts_are_in_order(counts, most_counts(sources, step))
}

proof fn only_multiples_in_reach_are_met(sources: [Curve], total: Rational, step: Rational) {
  require zero().below(step)
  claim every shares: List<Rational> {
    if meets_in_steps(sources, shares, total, step) { is_multiple_in_reach(total, sources, step) }
  } by {
    met_total_is_in_reach(sources, shares, total, step)
  }
}

proof fn reach_is_exact(sources: [Curve], step: Rational) {
  require all_take_steps(sources, step)

  spec (low, high) = (lowest_in_steps(sources, step), highest_in_steps(sources, step))

  claim meets_in_steps(sources, amounts_of(fewest_counts(sources, step), step), low, step) by {
    allowed_counts_meet(sources, fewest_counts(sources, step), step)
  }

  claim meets_in_steps(sources, amounts_of(most_counts(sources, step), step), high, step) by {
    allowed_counts_meet(sources, most_counts(sources, step), step)
  }

  claim every shares: List<Rational> {
    if meets_in_steps(sources, shares, sum_of(shares), step) {
      low.at_most(sum_of(shares)) and sum_of(shares).at_most(high)
    }
  } by {
    met_total_is_in_reach(sources, shares, sum_of(shares), step)
  }
}

proof fn reach_is_in_range(sources: [Curve], step: Rational) {
  require all_take_steps(sources, step)

  spec (low, high) = (lowest_in_steps(sources, step), highest_in_steps(sources, step))

  claim is_in_range(low, sources) and is_in_range(high, sources)

  reach_is_exact(sources, step)
  met_total_is_in_range(sources, amounts_of(fewest_counts(sources, step), step), low)
}

proof fn tie_rule_keeps_best(sources: [Curve], counts: [Int], price: Rational, step: Rational) {
  require follows_tie_rule(sources, counts, price, step)
  claim are_best_counts(sources, counts, price, step)
}

spec fn best_profits(sources: [Curve], price: Rational, step: Rational) -> [Rational] {
  opaque

  claim result.size == sources.size
  claim every index in 0..sources.size { result[index] == sources[index].best_profit(price, step) }

  sources.map(source => source.best_profit(price, step))
}

// What the total would be paid at this price, less the most that the sources could earn from it.
spec fn cost_floor(sources: [Curve], total: Rational, price: Rational, step: Rational) -> Rational {
  price.times(total).minus(sum_of(best_profits(sources, price, step)))
}

proof fn profits_are_limited(
  sources: [Curve],
  end: Int,
  shares: [Rational],
  price: Rational,
  step: Rational,
) {
  require zero().below(step), meets_in_steps(sources, shares, sum_of(shares), step)
  require 0 <= end <= shares.size
  decreases end

  spec profit = profit_of_first(sources, end, shares, price)
  spec limit = sum_of_first(end, best_profits(sources, price, step))

  claim profit.at_most(limit)
  claim if are_best_counts(sources, counts_of(shares, step), price, step) { profit == limit }

  if end == 0 {
    laws.times_zero_is_zero(price)
  } else {
    last = end - 1
    profits_are_limited(sources, last, shares, price, step)
    profit_adds_up(sources, last, shares, price)
    sources[last].multiple_earns_no_more(shares[last], price, step)
    laws.sums_keep_order(
      profit_of_first(sources, last, shares, price),
      sum_of_first(last, best_profits(sources, price, step)),
      sources[last].profit(shares[last], price),
      sources[last].best_profit(price, step),
    )
  }
}

proof fn more_profit_is_less_cost(pay: Rational, cost: Rational, profit: Rational) {
  claim pay.minus(cost).at_most(profit) == pay.minus(profit).at_most(cost)
  claim pay.minus(cost).equals(profit) == pay.minus(profit).equals(cost)

  laws.as_integers([pay, cost, profit], [], [])
}

// No multiples cost less than the floor at any price, and those that are best at it cost just that.
proof fn costs_have_a_floor(
  sources: [Curve],
  shares: [Rational],
  total: Rational,
  price: Rational,
  step: Rational,
) {
  require zero().below(step), meets_in_steps(sources, shares, total, step)
  claim cost_floor(sources, total, price, step).at_most(cost_of(sources, shares))
  claim if are_best_counts(sources, counts_of(shares, step), price, step) {
    cost_floor(sources, total, price, step) == cost_of(sources, shares)
  }

  profits_are_limited(sources, shares.size, shares, price, step)
  more_profit_is_less_cost(
    price.times(total),
    cost_of(sources, shares),
    sum_of(best_profits(sources, price, step)),
  )
}

proof fn pool_supply_never_falls(
  sources: [Curve],
  cheap: Rational,
  dear: Rational,
  step: Rational,
) {
  require all_take_steps(sources, step), cheap.below(dear)

  spec less = counts_supplied(sources, cheap, step, true)
  spec more = counts_supplied(sources, dear, step, false)

  claim less.sum() <= more.sum() and if less.sum() == more.sum() { less == more }

  prove every index in 0..sources.size { less[index] <= more[index] } by {
    sources[index].steps_supplied_never_fall(cheap, dear, step)
  }
}

// Two prices can only clear the same count if no step is priced between them.
proof fn counts_suit_other_price(
  sources: [Curve],
  counts: [Int],
  price: Rational,
  other: Rational,
  step: Rational,
) {
  require all_take_steps(sources, step), are_best_counts(sources, counts, price, step)
  require clears_in_steps(sources, counts.sum(), other, step)
  claim are_best_counts(sources, counts, other, step)

  if price.below(other) {
    pool_supply_never_falls(sources, price, other, step)
    counts_are_in_order(counts, counts_supplied(sources, price, step, true))
    supplied_counts_are_best(sources, counts, other, step, false)
  } else if other.below(price) {
    pool_supply_never_falls(sources, other, price, step)
    counts_are_in_order(counts_supplied(sources, price, step, false), counts)
    supplied_counts_are_best(sources, counts, other, step, true)
  }
}

proof fn best_counts_are_cheapest(
  sources: [Curve],
  counts: [Int],
  price: Rational,
  step: Rational,
) {
  require all_take_steps(sources, step), are_best_counts(sources, counts, price, step)

  spec (shares, total) = (amounts_of(counts, step), multiple(counts.sum(), step))

  claim meets_in_steps(sources, shares, total, step) and counts_of(shares, step) == counts
  claim suits_clearing_prices(sources, shares, total, step)
  claim every other: List<Rational> {
    if meets_in_steps(sources, other, total, step) {
      cost_of(sources, shares).at_most(cost_of(sources, other))
    }
  }

  prove every index in 0..sources.size {
    sources[index].fewest_steps(step) <= counts[index] <= sources[index].most_steps(step)
  } by {
    sources[index].steps_supplied_never_fall(price, price, step)
  }

  allowed_counts_meet(sources, counts, step)
  prove every other: Rational {
    if clears_in_steps(sources, counts.sum(), other, step) {
      are_best_counts(sources, counts, other, step)
    }
  } by {
    counts_suit_other_price(sources, counts, price, other, step)
  }

  costs_have_a_floor(sources, shares, total, price, step)
  prove every other: List<Rational> {
    if meets_in_steps(sources, other, total, step) {
      cost_of(sources, shares).at_most(cost_of(sources, other))
    }
  } by {
    costs_have_a_floor(sources, other, total, price, step)
  }
}
