// Why the stretch between two of a pool's offers has the whole pooled curve's cost and slope.

part of pool

// The offer comes before the total, or is at the very start of the sources' range.
inline spec fn offer_is_before(offer: Offer, total: Rational, sources: [Curve]) -> Bool {
  offer.amount.value().below(total) or offer.amount.value().at_most(lowest(sources))
}

// The total is between this offer and the next. It's only at the first of them if it's the lowest
// total, and they only have the same amount if the pool has no other.
spec fn Pool.takes_slope_from(self, index: Int, total: Rational) -> Bool {
  if index < 0 or index > @offers.size - 2 { return false }

  (start, end) = (@offers[index].amount.value(), @offers[index + 1].amount.value())
  start.at_most(total)
    and total.at_most(end)
    and (start.below(total) or total == lowest(@sources))
    and (start.below(end) or (total == lowest(@sources) and total == highest(@sources)))
}

proof fn stretch_has_slope(stretch: Curve, whole: Curve, pool: Pool, index: Int, total: Rational) {
  require pool.takes_slope_from(index, total), whole.has_offers(pool.offers)
  require stretch.has_offers(pool.offers[index..index + 2])
  claim stretch.slope(total) == whole.slope(total)

  (before, after) = (pool.offers[index], pool.offers[index + 1])
  if before.passes(after, total) {
    prove stretch.is_on_line(before, after, total) and whole.is_on_line(before, after, total)
  } else {
    stretch.slope_is_marginal_cost(total)
    whole.slope_is_marginal_cost(total)
  }
}

proof fn stretch_is_pooled(stretch: Curve, pool: Pool, index: Int, total: Rational) {
  require pool.takes_slope_from(index, total), stretch.has_offers(pool.offers[index..index + 2])
  require is_in_range(total, pool.sources)
  require is_fair_cost(stretch.cost(stretch.low()), pool.sources, stretch.low())
  claim slopes_clear(stretch, pool.sources) and has_costs_of_fair_shares(stretch, pool.sources)
  claim every whole: Curve {
    if whole.has_offers(pool.offers) {
      whole.slope(total) == stretch.slope(total)
        and whole.is_marginal_cost(total, whole.slope(total))
    }
  } by {
    stretch_has_slope(stretch, whole, pool, index, total)
    whole.slope_is_marginal_cost(total)
  }

  offers_make_slopes_clear(stretch, pool.sources, pool.offers[index..index + 2])
  same_slopes_same_costs(stretch, pool.sources)
}
