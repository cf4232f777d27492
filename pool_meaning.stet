// The terms that the public claims about pools are written in. Nothing here is compiled.

part of pool

// Shares that meet a total, and what they cost.

// Each source has a share that it allows, and the shares add up to the total.
spec fn meets(sources: [Curve], shares: [Rational], total: Rational) -> Bool {
  shares.size == sources.size
    and sum_of(shares) == total
    and every index, source in sources { source.allows(shares[index]) }
}

spec fn cost_of(sources: [Curve], shares: [Rational]) -> Rational {
  require shares.size == sources.size

  sum_of(costs(sources, shares))
}

spec fn costs(sources: [Curve], shares: [Rational]) -> [Rational] {
  opaque

  require shares.size == sources.size
  claim result.size == shares.size
  claim every index in 0..shares.size { result[index] == sources[index].cost(shares[index]) }

  range_list(0, shares.size).map(index => sources[index].cost(shares[index]))
}

spec fn lowest(sources: [Curve]) -> Rational { sum_of(sources.map(source => source.low())) }

spec fn highest(sources: [Curve]) -> Rational { sum_of(sources.map(source => source.high())) }

spec fn is_in_range(total: Rational, sources: [Curve]) -> Bool {
  lowest(sources).at_most(total) and total.at_most(highest(sources))
}

// What the sources supply at a price, and the offers in which a pool keeps that.

spec fn supplied(sources: [Curve], price: Rational, takes_ties: Bool) -> Rational {
  sum_of(sources.map(source => source.supplied(price, takes_ties)))
}

// At this price, the sources would together choose to make this total.
spec fn clears(sources: [Curve], total: Rational, price: Rational) -> Bool {
  supplied(sources, price, false).at_most(total) and total.at_most(supplied(sources, price, true))
}

spec fn is_total_supply(offers: [Offer], sources: [Curve]) -> Bool {
  offers.size >= 2
    and offers[0].amount.value() == lowest(sources)
    and offers[offers.size - 1].amount.value() == highest(sources)
    and all_clear(sources, offers)
    and are_supplied(sources, offers)
}

// Each offer is what the sources supply at its price.
spec fn are_supplied(sources: [Curve], offers: [Offer]) -> Bool {
  every index, offer in offers {
    offer.amount.value() == supplied(sources, offer.price.value(), offer_takes_ties(index))
  }
}

// The offers rise, and each total between two of them clears at its price on their line.
spec fn all_clear(sources: [Curve], offers: [Offer]) -> Bool {
  every index in 1..offers.size {
    offers[index - 1].leads_to(offers[index])
      and clears_between(sources, offers[index - 1], offers[index])
  }
}

spec fn clears_between(sources: [Curve], before: Offer, after: Offer) -> Bool {
  opaque
  every x: Rational {
    if before.passes(after, x) { clears(sources, x, before.price_toward(after, x)) }
  }
}

// The ordinary split, and the pooled curve.

// Each source goes the same part of the way through the amounts that it would choose at this price.
spec fn fair_shares(sources: [Curve], total: Rational, price: Rational) -> [Rational] {
  part = part_reaching(supplied(sources, price, false), supplied(sources, price, true), total)
  sources.map(source => share_of(source, price, part))
}

spec fn share_of(source: Curve, price: Rational, part: Rational) -> Rational {
  part_way(source.supplied(price, false), source.supplied(price, true), part)
}

spec fn part_way(low: Rational, high: Rational, part: Rational) -> Rational {
  low.plus(part.times(high.minus(low)))
}

spec fn part_reaching(low: Rational, high: Rational, x: Rational) -> Rational {
  x.minus(low).divided_by(high.minus(low))
}

spec fn is_pooled(curve: Curve, sources: [Curve]) -> Bool {
  curve.low() == lowest(sources)
    and curve.high() == highest(sources)
    and slopes_clear(curve, sources)
    and has_costs_of_fair_shares(curve, sources)
}

spec fn slopes_clear(curve: Curve, sources: [Curve]) -> Bool {
  every total: Rational {
    if curve.allows(total) { clears(sources, total, curve.slope(total)) }
  }
}

spec fn has_costs_of_fair_shares(curve: Curve, sources: [Curve]) -> Bool {
  every total: Rational {
    if curve.allows(total) {
      curve.cost(total) == cost_of(sources, fair_shares(sources, total, curve.slope(total)))
    }
  }
}

// The totals that can be met in steps, and why others are refused.

spec fn meets_in_steps(
  sources: [Curve],
  shares: [Rational],
  total: Rational,
  step: Rational,
) -> Bool {
  meets(sources, shares, total) and every share in shares { is_multiple(share, step) }
}

spec fn counts_of(shares: [Rational], step: Rational) -> [Int] {
  opaque

  claim result.size == shares.size
  claim every index in 0..shares.size { result[index] == steps_within(shares[index], step) }

  shares.map(share => steps_within(share, step))
}

spec fn amounts_of(counts: [Int], step: Rational) -> [Rational] {
  opaque

  claim result.size == counts.size
  claim every index in 0..counts.size { result[index] == multiple(counts[index], step) }

  counts.map(count => multiple(count, step))
}

spec fn all_take_steps(sources: [Curve], step: Rational) -> Bool {
  zero().below(step) and every source in sources { source.takes_steps_of(step) }
}

spec fn fewest_counts(sources: [Curve], step: Rational) -> [Int] {
  opaque

  claim result.size == sources.size
  claim every index in 0..sources.size { result[index] == sources[index].fewest_steps(step) }

  sources.map(source => source.fewest_steps(step))
}

spec fn most_counts(sources: [Curve], step: Rational) -> [Int] {
  opaque

  claim result.size == sources.size
  claim every index in 0..sources.size { result[index] == sources[index].most_steps(step) }

  sources.map(source => source.most_steps(step))
}

inline spec fn lowest_in_steps(sources: [Curve], step: Rational) -> Rational {
  multiple(fewest_counts(sources, step).sum(), step)
}

inline spec fn highest_in_steps(sources: [Curve], step: Rational) -> Rational {
  multiple(most_counts(sources, step).sum(), step)
}

spec fn is_multiple_in_reach(total: Rational, sources: [Curve], step: Rational) -> Bool {
  all_take_steps(sources, step)
    and is_multiple(total, step)
    and lowest_in_steps(sources, step).at_most(total)
    and total.at_most(highest_in_steps(sources, step))
}

// The step size isn't above 0, or else this is the first source that holds no multiple of it.
spec fn is_fault_of_step(refusal: StepRefusal, sources: [Curve], step: Fraction) -> Bool {
  if step.value().at_most(zero()) { return refusal == :step_not_positive(step) }

  refusal is :no_multiple_in_source(position)
    and position < sources.size
    and sources[position].holds_no_multiple(step.value())
    and every earlier in 0..position { sources[earlier].takes_steps_of(step.value()) }
}

// The total is outside the reach from `low` to `high`, or else between these two multiples.
spec fn is_fault_of_total(
  refusal: StepRefusal,
  total: Fraction,
  low: Rational,
  high: Rational,
  step: Rational,
) -> Bool {
  if total.value().below(low) or high.below(total.value()) {
    return refusal is :out_of_reach(asked, reach)
      and asked == total
      and reach.low.value() == low
      and reach.high.value() == high
  }

  count = steps_within(total.value(), step)
  refusal is :between_multiples(below, above)
    and below.value() == multiple(count, step)
    and above.value() == multiple(count + 1, step)
    and below.value().below(total.value())
    and total.value().below(above.value())
}

// The prices and shares of a split in steps.

spec fn counts_supplied(
  sources: [Curve],
  price: Rational,
  step: Rational,
  takes_ties: Bool,
) -> [Int] {
  opaque

  claim result.size == sources.size
  claim every index in 0..sources.size {
    result[index] == sources[index].steps_supplied(price, step, takes_ties)
  }

  sources.map(source => source.steps_supplied(price, step, takes_ties))
}

// The steps priced below this price come to less than the count, and those at it make up the rest.
// There's no such price at the lowest count, or beyond the reach.
spec fn is_price_of_reaching(
  price: Fraction?,
  sources: [Curve],
  count: Int,
  step: Rational,
) -> Bool {
  (price is not none)
      == (fewest_counts(sources, step).sum() < count <= most_counts(sources, step).sum())
    and if price is some(found) {
      counts_supplied(sources, found.value(), step, false).sum() < count
        and count <= counts_supplied(sources, found.value(), step, true).sum()
    }
}

// At this price, the sources would together choose this count.
spec fn clears_in_steps(sources: [Curve], count: Int, price: Rational, step: Rational) -> Bool {
  counts_supplied(sources, price, step, false).sum() <= count
    and count <= counts_supplied(sources, price, step, true).sum()
}

spec fn are_best_counts(sources: [Curve], counts: [Int], price: Rational, step: Rational) -> Bool {
  counts.size == sources.size
    and every index in 0..sources.size { sources[index].is_best_count(counts[index], price, step) }
}

// At any price at which the sources would together choose the total, each would choose its share.
spec fn suits_clearing_prices(
  sources: [Curve],
  shares: [Rational],
  total: Rational,
  step: Rational,
) -> Bool {
  every price: Rational {
    if clears_in_steps(sources, steps_within(total, step), price, step) {
      are_best_counts(sources, counts_of(shares, step), price, step)
    }
  }
}

// Each source takes its steps that are priced below this price, and the rest are apportioned by how
// many each has at exactly this price.
spec fn follows_tie_rule(sources: [Curve], counts: [Int], price: Rational, step: Rational) -> Bool {
  is_apportioned_between(
    counts,
    counts_supplied(sources, price, step, false),
    counts_supplied(sources, price, step, true),
  )
}

spec fn is_apportioned_between(counts: [Int], lows: [Int], highs: [Int]) -> Bool {
  counts.size == lows.size
    and highs.size == lows.size
    and is_apportioned(gaps(lows, counts), counts.sum() - lows.sum(), gaps(lows, highs))
}

spec fn gaps(lows: [Int], highs: [Int]) -> [Int] {
  opaque

  require lows.size == highs.size
  claim result.size == lows.size and result.sum() == highs.sum() - lows.sum()
  claim every index in 0..lows.size { result[index] == highs[index] - lows[index] }

  if lows.size == 0 { return [] }
  last = lows.size - 1
  gaps(lows[..last], highs[..last]) + [highs[last] - lows[last]]
}

spec fn are_a_step_apart(lower: StepSplit, upper: StepSplit, step: Fraction) -> Bool {
  lower.next_price == upper.last_price
    and upper.last_price is some(price)
    and price.value().times(step.value()) == upper.cost.value().minus(lower.cost.value())
}

spec fn have_same_cost_and_prices(a: StepSplit, b: StepSplit) -> Bool {
  a.cost == b.cost and a.last_price == b.last_price and a.next_price == b.next_price
}
