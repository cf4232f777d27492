// Why a pool's curve costs just what the cheapest shares do.
//
// The two costs are equal where the curve starts, and have the same slope at each total. So along
// any stretch, they can only drift apart by the width times the rise in slope. Cutting the stretch
// in two halves that limit, and so they can't drift at all.

part of pool

proof fn fair_shares_are_best(sources: [Curve], total: Rational, price: Rational) {
  require clears(sources, total, price)

  spec shares = fair_shares(sources, total, price)

  claim meets(sources, shares, total) and all_earn_most(sources, shares, price)

  lows = sources.map(source => source.supplied(price, false))
  highs = sources.map(source => source.supplied(price, true))
  part = part_reaching(sum_of(lows), sum_of(highs), total)
  part_reaches_total(sum_of(lows), sum_of(highs), total, part)
  equal_parts_add_up(lows, highs, shares, part, shares.size)
  prove every index, source in sources { source.earns_most(shares[index], price) } by {
    source.supplies_the_best(price)
    part_way_is_between(lows[index], highs[index], part)
  }
}

// The fair shares cost this much at any price at which the sources would choose the total.
spec fn is_fair_cost(cost: Rational, sources: [Curve], total: Rational) -> Bool {
  every price: Rational {
    if clears(sources, total, price) {
      cost == cost_of(sources, fair_shares(sources, total, price))
    }
  }
}

proof fn supply_is_cheapest(
  sources: [Curve],
  shares: [Rational],
  price: Rational,
  takes_ties: Bool,
) {
  require shares.size == sources.size
  require every index, source in sources { shares[index] == source.supplied(price, takes_ties) }

  spec total = supplied(sources, price, takes_ties)

  claim meets(sources, shares, total) and is_fair_cost(cost_of(sources, shares), sources, total)

  laws.same_sum(shares, sources.map(source => source.supplied(price, takes_ties)))
  prove every index, source in sources { source.earns_most(shares[index], price) } by {
    source.supplies_the_best(price)
  }

  prove every other: Rational {
    if clears(sources, total, other) {
      cost_of(sources, shares) == cost_of(sources, fair_shares(sources, total, other))
    }
  } by {
    fair_shares_are_best(sources, total, other)
    costs_no_less(sources, shares, fair_shares(sources, total, other), price)
    costs_no_less(sources, fair_shares(sources, total, other), shares, other)
  }
}

// What the fair shares of x cost, at the price that the curve gives it.
spec fn fair_cost(curve: Curve, sources: [Curve], x: Rational) -> Rational {
  cost_of(sources, fair_shares(sources, x, curve.slope(x)))
}

spec fn drift(curve: Curve, sources: [Curve], x: Rational, y: Rational) -> Rational {
  opaque
  curve.cost(y)
    .minus(fair_cost(curve, sources, y))
    .minus(curve.cost(x).minus(fair_cost(curve, sources, x)))
}

spec fn drift_limit(curve: Curve, x: Rational, y: Rational) -> Rational {
  curve.slope(y).minus(curve.slope(x)).times(y.minus(x))
}

proof fn drift_is_limited(curve: Curve, sources: [Curve], x: Rational, y: Rational) {
  require slopes_clear(curve, sources), curve.allows(x), curve.allows(y)
  claim drift(curve, sources, x, y).at_most(drift_limit(curve, x, y))

  (p, q) = (curve.slope(x), curve.slope(y))
  fair_shares_are_best(sources, x, p)
  fair_shares_are_best(sources, y, q)
  earn_most_together(
    sources,
    sources.size,
    fair_shares(sources, x, p),
    fair_shares(sources, y, q),
    p,
  )
  (x_fair, y_fair) = (fair_cost(curve, sources, x), fair_cost(curve, sources, y))

  // From x, the sources' cost rises no slower than p, and the curve's no faster than q.
  prove p.times(y).minus(y_fair).at_most(p.times(x).minus(x_fair))

  curve.earns_most_at_slope(y)
  prove curve.profit(x, q).at_most(curve.profit(y, q))
  tangents_limit_drift(x, y, p, q, curve.cost(x), curve.cost(y), x_fair, y_fair)
}

proof fn tangents_limit_drift(
  x: Rational,
  y: Rational,
  p: Rational,
  q: Rational,
  x_cost: Rational,
  y_cost: Rational,
  x_fair: Rational,
  y_fair: Rational,
) {
  require p.times(y).minus(y_fair).at_most(p.times(x).minus(x_fair))
  require q.times(x).minus(x_cost).at_most(q.times(y).minus(y_cost))
  claim y_cost.minus(y_fair).minus(x_cost.minus(x_fair)).at_most(q.minus(p).times(y.minus(x)))

  laws.as_integers([x, y, p, q], [x_cost, y_cost, x_fair, y_fair], [])
}

proof fn drifts_add(curve: Curve, sources: [Curve], x: Rational, y: Rational, z: Rational) {
  claim drift(curve, sources, x, y).plus(drift(curve, sources, y, z)) == drift(curve, sources, x, z)

  laws.gaps_add(
    curve.cost(x).minus(fair_cost(curve, sources, x)),
    curve.cost(y).minus(fair_cost(curve, sources, y)),
    curve.cost(z).minus(fair_cost(curve, sources, z)),
  )
}

proof fn limits_halve(x: Rational, z: Rational, p: Rational, q: Rational, r: Rational) {
  spec y = laws.halfway(x, z)
  spec parts = q.minus(p).times(y.minus(x)).plus(r.minus(q).times(z.minus(y)))

  claim parts.plus(parts) == r.minus(p).times(z.minus(x))

  half = y.minus(x)
  prove z.minus(y).equals(half) and z.minus(x).equals(half.plus(half)) by {
    laws.as_integers([x, y, z], [], [])
  }

  laws.gaps_add(p, q, r)
  laws.products_distribute(half, q.minus(p), r.minus(q))
  laws.products_distribute(r.minus(p), half, half)
}

proof fn drift_is_tiny(curve: Curve, sources: [Curve], x: Rational, z: Rational, halvings: Int) {
  require slopes_clear(curve, sources), curve.allows(x), curve.allows(z), halvings >= 0
  decreases halvings
  claim laws.doubled(drift(curve, sources, x, z), halvings).at_most(drift_limit(curve, x, z))

  if halvings == 0 {
    drift_is_limited(curve, sources, x, z)
  } else {
    y = laws.halfway(x, z)
    laws.halfway_is_between(x, z)
    drift_is_tiny(curve, sources, x, y, halvings - 1)
    drift_is_tiny(curve, sources, y, z, halvings - 1)
    (first, second) = (drift(curve, sources, x, y), drift(curve, sources, y, z))
    drifts_add(curve, sources, x, y, z)
    laws.doubling_distributes(first, second, halvings - 1)
    laws.sums_keep_order(
      laws.doubled(first, halvings - 1),
      drift_limit(curve, x, y),
      laws.doubled(second, halvings - 1),
      drift_limit(curve, y, z),
    )

    whole = laws.doubled(drift(curve, sources, x, z), halvings - 1)
    parts = drift_limit(curve, x, y).plus(drift_limit(curve, y, z))
    laws.sums_keep_order(whole, parts, whole, parts)
    limits_halve(x, z, curve.slope(x), curve.slope(y), curve.slope(z))
  }
}

proof fn never_drifts_up(curve: Curve, sources: [Curve], x: Rational, y: Rational) {
  require slopes_clear(curve, sources), curve.allows(x), curve.allows(y)
  claim drift(curve, sources, x, y).at_most(zero())

  (gap, limit) = (drift(curve, sources, x, y), drift_limit(curve, x, y))
  drift_is_tiny(curve, sources, x, y, laws.doublings_to_pass(gap, limit))
  if zero().below(gap) { laws.doubling_passes_any(gap, limit) }
}

proof fn same_slopes_same_costs(curve: Curve, sources: [Curve]) {
  require slopes_clear(curve, sources), is_fair_cost(curve.cost(curve.low()), sources, curve.low())
  claim has_costs_of_fair_shares(curve, sources)

  low = curve.low()
  prove clears(sources, low, curve.slope(low))
  laws.minus_itself_is_zero(curve.cost(low))
  prove every x: Rational {
    if curve.allows(x) { curve.cost(x) == fair_cost(curve, sources, x) }
  } by {
    never_drifts_up(curve, sources, low, x)
    never_drifts_up(curve, sources, x, low)
    unfold drift(curve, sources, low, x)
    unfold drift(curve, sources, x, low)
    laws.sign_of_gap(zero(), curve.cost(x).minus(fair_cost(curve, sources, x)))
    laws.sign_of_gap(curve.cost(x).minus(fair_cost(curve, sources, x)), zero())
    laws.sign_of_gap(fair_cost(curve, sources, x), curve.cost(x))
  }
}

// A curve whose costs count from its own start gives what the fair shares add to their cost there.
proof fn fair_cost_rises_alike(curve: Curve, sources: [Curve], start_cost: Rational, x: Rational) {
  spec low = curve.low()

  require slopes_clear(curve, sources), curve.allows(x)
  require curve.cost(low) == zero(), is_fair_cost(start_cost, sources, low)

  claim start_cost.plus(curve.cost(x)).equals(fair_cost(curve, sources, x))

  prove clears(sources, low, curve.slope(low))
  never_drifts_up(curve, sources, low, x)
  never_drifts_up(curve, sources, x, low)
  unfold drift(curve, sources, low, x)
  unfold drift(curve, sources, x, low)
  laws.as_integers([start_cost, curve.cost(x), fair_cost(curve, sources, x)], [], [])
}
