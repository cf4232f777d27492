// Why the stretch between two of a pool's offers has the whole pooled curve's slope.

part of pool

// The offer comes before the total, or is at the very start of the sources' range.
inline spec fn offer_is_before(offer: Offer, total: Rational, sources: [Curve]) -> Bool {
  offer.amount.value().below(total) or offer.amount.value().at_most(lowest(sources))
}

// The total is between this offer and the next. It's only at the first of them if it's the lowest
// total, and they only have the same amount if the pool has no other.
spec fn Pool.takes_slope_from(self, index: Int, total: Rational) -> Bool {
  if index < 0 or index > @offers.size - 2 { return false }

  (start, end) = (@offers[index].amount.value(), @offers[index + 1].amount.value())
  start.at_most(total)
    and total.at_most(end)
    and (start.below(total) or total == lowest(@sources))
    and (start.below(end) or (total == lowest(@sources) and total == highest(@sources)))
}

spec fn Stretch.is_of(self, pool: Pool, total: Rational) -> Bool {
  is_in_range(total, pool.sources)
    and pool.takes_slope_from(@index, total)
    and @curve.has_offers(pool.offers[@index..@index + 2])
    and @curve.cost(@curve.low()) == zero()
    and @price.value() == @curve.slope(total)
}

proof fn stretch_has_slope(stretch: Curve, whole: Curve, pool: Pool, index: Int, total: Rational) {
  require pool.takes_slope_from(index, total), whole.has_offers(pool.offers)
  require stretch.has_offers(pool.offers[index..index + 2])
  claim stretch.slope(total) == whole.slope(total)

  (before, after) = (pool.offers[index], pool.offers[index + 1])
  if before.passes(after, total) {
    prove stretch.is_on_line(before, after, total) and whole.is_on_line(before, after, total)
  } else {
    stretch.slope_is_marginal_cost(total)
    whole.slope_is_marginal_cost(total)
  }
}

proof fn stretch_is_pooled(stretch: Stretch, pool: Pool, total: Rational) {
  spec (index, price) = (stretch.index, stretch.price.value())

  require stretch.is_of(pool, total)

  claim slopes_clear(stretch.curve, pool.sources) and stretch.curve.allows(total)
  claim clears(pool.sources, total, price)
  claim every whole: Curve {
    if whole.has_offers(pool.offers) {
      whole.slope(total) == price and whole.is_marginal_cost(total, price)
    }
  } by {
    stretch_has_slope(stretch.curve, whole, pool, index, total)
    whole.slope_is_marginal_cost(total)
  }

  offers_make_slopes_clear(stretch.curve, pool.sources, pool.offers[index..index + 2])
}
