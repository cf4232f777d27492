// Why the sweep up through the prices finds what the sources supply together.

part of pool

spec fn SupplyChange.grows(self, price: Rational, takes_ties: Bool) -> Rational {
  if is_paying(@price.value(), price, takes_ties) { @bend.value() } else { zero() }
}

spec fn growing(changes: [SupplyChange], price: Rational, takes_ties: Bool) -> Rational {
  sum_of(changes.map(change => change.grows(price, takes_ties)))
}

// The first `done` changes have passed, and the others haven't. At first, the price is the lowest.
spec fn sweep_is_at(changes: [SupplyChange], done: Int, price: Rational) -> Bool {
  0 <= done <= changes.size
    and every index, change in changes {
      (index < done) == is_paying(change.price.value(), price, done > 0)
    }
    and if done == 0 and changes.size > 0 { price == changes[0].price.value() }
}

// These changes are the only ones at their price, and those before them are cheaper.
spec fn is_run(changes: [SupplyChange], start: Int, end: Int) -> Bool {
  0 <= start < end <= changes.size and every index, change in changes {
    (index < start) == change.price.value().below(changes[start].price.value())
      and (index < end) == change.price.value().at_most(changes[start].price.value())
  }
}

inline spec fn ties_in(changes: [SupplyChange]) -> List<List<SupplyChange>> {
  changes.chunks_by(change => change.price)
}

proof fn first_run(changes: [SupplyChange]) {
  require changes.size > 0

  spec size = ties_in(changes)[0].size

  claim ties_in(changes)[0] == changes[..size] and ties_in(changes)[1..] == ties_in(changes[size..])
  claim every index in 0..size { changes[index].price == changes[0].price }
  claim size == changes.size or changes[size].price != changes[0].price
}

proof fn next_run(changes: [SupplyChange], done: Int, price: Rational, runs: [List<SupplyChange>]) {
  require are_in_order(changes), sweep_is_at(changes, done, price)
  require runs.size > 0, runs == ties_in(changes[done..])

  spec end = done + runs[0].size

  claim is_run(changes, done, end)
  claim runs[0] == changes[done..end] and runs[1..] == ties_in(changes[end..])

  first_run(changes[done..])
  if end < changes.size { changes[end].price.equals_by_value(changes[done].price) }
}

proof fn supply_is_in_range(sources: [Curve], price: Rational) {
  spec (least, most) = (supplied(sources, price, false), supplied(sources, price, true))

  claim lowest(sources).at_most(least) and least.at_most(most) and most.at_most(highest(sources))

  prove every source in sources {
    source.low().at_most(source.supplied(price, false))
      and source.supplied(price, false).at_most(source.supplied(price, true))
      and source.supplied(price, true).at_most(source.high())
  } by {
    source.supplies_the_best(price)
  }

  leasts = sources.map(source => source.supplied(price, false))
  mosts = sources.map(source => source.supplied(price, true))
  laws.sums_are_in_order(sources.map(source => source.low()), leasts)
  laws.sums_are_in_order(leasts, mosts)
  laws.sums_are_in_order(mosts, sources.map(source => source.high()))
}

proof fn supply_never_falls(sources: [Curve], cheap: Rational, dear: Rational) {
  require cheap.below(dear)
  claim supplied(sources, cheap, true).at_most(supplied(sources, dear, false))

  prove every source in sources {
    source.supplied(cheap, true).at_most(source.supplied(dear, false))
  } by {
    source.supply_never_falls(cheap, dear)
  }

  laws.sums_are_in_order(
    sources.map(source => source.supplied(cheap, true)),
    sources.map(source => source.supplied(dear, false)),
  )
}

proof fn sweep_starts(changes: [SupplyChange], sources: [Curve]) {
  require add_up_to_supply(changes, sources), are_in_order(changes)

  spec price = if changes.size == 0 { zero() } else { changes[0].price.value() }

  claim sweep_is_at(changes, 0, price)
  claim supplied(sources, price, false) == lowest(sources)
    and growing(changes, price, false) == zero()
  claim if changes.size == 0 { lowest(sources) == highest(sources) }

  prove sweep_is_at(changes, 0, price) and add_up_at(changes, sources, price)
  laws.zeros_add_nothing(changes.map(change => change.adds(price, false)), changes.size)
  laws.zeros_add_nothing(changes.map(change => change.grows(price, false)), changes.size)
  laws.adding_zero_changes_nothing(lowest(sources))
}

proof fn change_grows_steadily(
  change: SupplyChange,
  from: Rational,
  from_ties: Bool,
  to: Rational,
  to_ties: Bool,
) {
  require is_paying(change.price.value(), from, from_ties)
    == is_paying(change.price.value(), to, to_ties)
  claim change.adds(to, to_ties)
    .equals(change.adds(from, from_ties).plus(change.grows(from, from_ties).times(to.minus(from))))

  (at, bend) = (change.price.value(), change.bend.value())
  if is_paying(at, from, from_ties) {
    laws.gaps_add(at, from, to)
    laws.products_distribute(bend, from.minus(at), to.minus(from))
    laws.sums_swap(change.jump.value(), bend.times(from.minus(at)), bend.times(to.minus(from)))
  }
}

// Between changes, the supply grows at a steady rate.
proof fn supply_grows_steadily(
  changes: [SupplyChange],
  sources: [Curve],
  from: Rational,
  from_ties: Bool,
  to: Rational,
  to_ties: Bool,
) {
  require add_up_to_supply(changes, sources)
  require every change in changes {
    is_paying(change.price.value(), from, from_ties) == is_paying(change.price.value(), to, to_ties)
  }

  spec growth = growing(changes, from, from_ties)

  claim growing(changes, to, to_ties) == growth
  claim supplied(sources, to, to_ties)
    == supplied(sources, from, from_ties).plus(growth.times(to.minus(from)))

  before = changes.map(change => change.adds(from, from_ties))
  after = changes.map(change => change.adds(to, to_ties))
  rates = changes.map(change => change.grows(from, from_ties))
  prove every index in 0..changes.size {
    after[index] == before[index].plus(rates[index].times(to.minus(from)))
  } by {
    change_grows_steadily(changes[index], from, from_ties, to, to_ties)
  }

  laws.rates_add_up(before, rates, after, to.minus(from), changes.size)
  laws.same_sum(rates, changes.map(change => change.grows(to, to_ties)))
  prove add_up_at(changes, sources, from) and add_up_at(changes, sources, to)
  laws.sums_swap(lowest(sources), sum_of(before), growth.times(to.minus(from)))
}

proof fn sweep_jumps(
  changes: [SupplyChange],
  sources: [Curve],
  start: Int,
  jumps: [Rational],
  bends: [Rational],
) {
  require add_up_to_supply(changes, sources),
    is_run(changes, start, start + jumps.size),
    bends.size == jumps.size
  require every index in 0..jumps.size {
    jumps[index] == changes[start + index].jump.value()
      and bends[index] == changes[start + index].bend.value()
  }

  spec price = changes[start].price.value()

  claim supplied(sources, price, true) == supplied(sources, price, false).plus(sum_of(jumps))
  claim growing(changes, price, true) == growing(changes, price, false).plus(sum_of(bends))

  laws.minus_itself_is_zero(price)
  prove every index in start..start + jumps.size {
    changes[index].adds(price, true) == jumps[index - start]
  } by {
    laws.times_zero_is_zero(changes[index].bend.value())
    laws.adding_zero_changes_nothing(changes[index].jump.value())
  }

  laws.extra_terms_add(
    changes.map(change => change.adds(price, false)),
    changes.map(change => change.adds(price, true)),
    jumps,
    start,
  )
  laws.extra_terms_add(
    changes.map(change => change.grows(price, false)),
    changes.map(change => change.grows(price, true)),
    bends,
    start,
  )
  prove add_up_at(changes, sources, price)
  laws.sums_swap(lowest(sources), added(changes, price, false), sum_of(jumps))
}

proof fn jump_clears(sources: [Curve], before: Offer, after: Offer) {
  spec price = before.price.value()

  require after.price.value() == price
  require before.amount.value() == supplied(sources, price, false),
    after.amount.value() == supplied(sources, price, true)

  claim before.leads_to(after) and clears_between(sources, before, after)

  supply_is_in_range(sources, price)
  prove every x: Rational {
    if before.passes(after, x) { clears(sources, x, before.price_toward(after, x)) }
  } by {
    before.price_is_in_proportion(after, x)
  }
}

proof fn climb_clears(changes: [SupplyChange], sources: [Curve], before: Offer, after: Offer) {
  spec (from, to) = (before.price.value(), after.price.value())
  spec (start, end) = (before.amount.value(), after.amount.value())

  require add_up_to_supply(changes, sources), from.below(to)
  require every change in changes {
    change.price.value().at_most(from) or to.at_most(change.price.value())
  }

  require start == supplied(sources, from, true), end == supplied(sources, to, false)

  claim before.leads_to(after) and clears_between(sources, before, after)

  growth = growing(changes, from, true)
  supply_never_falls(sources, from, to)
  supply_grows_steadily(changes, sources, from, true, to, false)
  laws.step_is_undone(start, growth.times(to.minus(from)))
  prove every x: Rational {
    if before.passes(after, x) { clears(sources, x, before.price_toward(after, x)) }
  } by {
    price = before.price_toward(after, x)
    before.price_is_in_proportion(after, x)
    laws.rate_holds_throughout(growth, start, x, end, from, price, to)
    laws.difference_adds_back(x, start)

    // Only at the ends of the climb can a change be tied with the price.
    supply_grows_steadily(changes, sources, from, true, price, price.below(to))
    supply_is_in_range(sources, price)
  }
}

proof fn slope_clears(curve: Curve, sources: [Curve], offers: [Offer], index: Int, x: Rational) {
  require curve.has_offers(offers), all_clear(sources, offers), 0 <= index < offers.size
  require curve.low().below(offers[index].amount.value())
  require curve.low().at_most(x), x.at_most(offers[index].amount.value())
  decreases index
  claim clears(sources, x, curve.slope(x))

  (before, after) = (offers[index - 1], offers[index])
  if curve.low().below(before.amount.value()) and x.at_most(before.amount.value()) {
    slope_clears(curve, sources, offers, index - 1, x)
  } else {
    prove before.passes(after, x)
      and curve.runs_between(before, after)
      and clears_between(sources, before, after)
    prove curve.is_on_line(before, after, x) and clears(sources, x, before.price_toward(after, x))
  }
}

proof fn offers_make_slopes_clear(curve: Curve, sources: [Curve], offers: [Offer]) {
  require curve.has_offers(offers), all_clear(sources, offers)
  require curve.low().below(curve.high())
    or (curve.low() == lowest(sources) and curve.high() == highest(sources))
  claim slopes_clear(curve, sources)

  prove every total: Rational {
    if curve.allows(total) { clears(sources, total, curve.slope(total)) }
  } by {
    if curve.low().below(curve.high()) {
      slope_clears(curve, sources, offers, offers.size - 1, total)
    } else {
      supply_is_in_range(sources, curve.slope(total))
    }
  }
}
