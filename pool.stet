// Several sources that share one load.

part sweep, step_search, step_split
part proofs/pool, proofs/changes, proofs/sweep, proofs/cheapest, proofs/order
part proofs/step_search, proofs/step_split, proofs/step_order

import big { Integer }
import ./apportion { add_up, apportion, is_apportioned, numbers, whole_part }
import ./curve { Counts, Curve, Offer, Range, StepRefusal }
import ./fraction { Fraction, values }
import ./multiple as multiples { amount_of, count_down, is_multiple, multiple, steps_within }
import ./piece { Piece, is_paying }
import ./ranking { Entry, Ranking }
import ./rational as laws { Rational, sum_of, sum_of_first, zero }

// `curve` gives the cheapest cost of each total that the sources can meet together.
pub type Pool { pub readonly sources: List<Curve>, pub readonly curve: Curve }
  claim @curve.low() == lowest(@sources) and @curve.high() == highest(@sources)
  claim slopes_clear(@curve, @sources)
  claim has_costs_of_fair_shares(@curve, @sources)

// The shares are in the order of the pool's sources. `price` is the pooled curve's slope at the
// total, and each source would choose its share if it were paid that for each unit.
pub data Split { shares: List<Fraction>, cost: Fraction, price: Fraction }

pub data OutOfRange { total: Fraction, range: Range }

OutOfRange is Shown {
  fn text(self) -> Text {
    "the sources can meet a total from {@range.low} to {@range.high}, but not {@total}"
  }
}

// With no sources, the only total is 0, and it costs nothing.
pub fn Pool.new(take sources: List<Curve>) -> Pool {
  claim result.sources == old sources
  claim never panics except ["deep recursion"]
  claim terminates

  start_costs = sources.map(source => source.pieces[0].cost_at(source.range().low))
  start_cost = Fraction.sum(start_costs)
  offers = total_supply(sources)
  curve = Curve.of_supply(offers, start_cost) catch refusal {
    panic("a sum of supplies never falls, but {refusal}")
  }

  proof offers_make_slopes_clear(curve, sources, offers)
  proof start_costs_add_up(sources, values(start_costs))
  proof same_slopes_same_costs(curve, sources)
  Pool { sources, curve }
}

// However the sources share a total, the pooled curve allows it, and costs no more than they do.
pub proof fn Pool.no_shares_cost_less(self, shares: [Rational], total: Rational) {
  require meets(@sources, shares, total)
  claim @curve.allows(total) and @curve.cost(total).at_most(cost_of(@sources, shares))

  met_total_is_allowed(self, shares, total)
  price = @curve.slope(total)
  fair = fair_shares(@sources, total, price)
  fair_shares_are_best(@sources, total, price)
  earn_most_together(@sources, shares.size, fair, shares, price)
  laws.differences(price.times(total), cost_of(@sources, fair), cost_of(@sources, shares))
}

pub proof fn pooling_ignores_order(sources: List<Curve>, reordered: List<Curve>) {
  require is_permutation(sources, reordered)
  claim Pool(sources).curve == Pool(reordered).curve by {
    same_sources_same_curve(Pool(sources), Pool(reordered))
  }
}

// A pool's curve can stand in for its sources.
pub proof fn pooling_ignores_grouping(group: Pool, nested: Pool, flat: Pool, others: List<Curve>) {
  require nested.sources == [group.curve] + others, flat.sources == group.sources + others
  claim nested.curve == flat.curve

  prove every total: Rational { matches_at(nested, flat, total) } by {
    if nested.curve.allows(total) { flat_costs_no_more(group, nested, flat, others, total) }
    if flat.curve.allows(total) { nested_costs_no_more(group, nested, flat, others, total) }
  }

  nested.curve.equals_by_costs(flat.curve)
}

// A source gets the same share wherever it's listed.
pub proof fn splitting_ignores_order(a: Pool, b: Pool, total: Fraction, i: Int, j: Int) {
  require is_permutation(a.sources, b.sources), 0 <= i < a.sources.size, 0 <= j < b.sources.size
  require a.sources[i] == b.sources[j]
  require a.curve.allows(total.value())
  claim a.split(total).shares[i] == b.split(total).shares[j] by {
    same_sources_same_curve(a, b)
    price = a.curve.slope(total.value())
    same_source_same_share(a.sources, b.sources, total.value(), price, i, j)
    (first, second) = (a.split(total).shares, b.split(total).shares)
    prove values(first)[i] == values(second)[j]
    first[i].equals_by_value(second[j])
  }
}

// Returns the cheapest way for the sources to meet this total.
pub fn Pool.split(self, total: Fraction) -> Split fails OutOfRange {
  claim never panics except ["deep recursion"]
  claim terminates
  claim succeeds == @curve.allows(total.value())

  // A total is only refused if there's no way to meet it.
  claim if fails {
    every shares: List<Rational> { not meets(@sources, shares, total.value()) }
  }

  claim if fails problem {
    problem.total == total
      and problem.range.low.value() == lowest(@sources)
      and problem.range.high.value() == highest(@sources)
  }

  claim if succeeds { meets(@sources, values(result.shares), total.value()) }
  claim if succeeds {
    result.cost.value() == cost_of(@sources, values(result.shares))
  }

  claim if succeeds { result.cost.value() == @curve.cost(total.value()) }

  // No shift between the sources, small or large, lowers the cost.
  claim if succeeds {
    every other: List<Rational> {
      if meets(@sources, other, total.value()) {
        result.cost.value().at_most(cost_of(@sources, other))
      }
    }
  }

  claim if succeeds {
    every index, source in @sources {
      source.earns_most(result.shares[index].value(), result.price.value())
    }
  }

  claim if succeeds { @curve.is_marginal_cost(total.value(), result.price.value()) }
  claim if succeeds {
    values(result.shares) == fair_shares(@sources, total.value(), @curve.slope(total.value()))
  }

  prove every other: List<Rational> {
    if meets(@sources, other, total.value()) { @curve.allows(total.value()) }
  } by {
    met_total_is_allowed(self, other, total.value())
  }

  price = @curve.slope_at(total) else fail OutOfRange { total, range: @curve.range() }
  supplies = @sources.map(source => source.supply_at(price))
  proof ranges_add_up(supplies, @sources, price.value())
  shares = share_out(supplies, total)

  proof are_fair_shares(values(shares), @sources, total.value(), price.value())

  // Each source is at its best at one price, which is what makes the split the cheapest.
  prove all_earn_most(@sources, values(shares), price.value())
  proof one_price_is_cheapest(@sources, values(shares), price.value())
  cost = @curve.cost_at(total) else panic("a total that has a slope has a cost")
  Split { shares, cost, price }
}

// Picks an amount from each range so that they add up to the total. Each is the same part of the
// way through its range, so that the order favors nobody.
fn share_out(ranges: [Range], total: Fraction) -> List<Fraction> {
  spec low_sum = sum_of(lows_of(ranges))
  spec high_sum = sum_of(highs_of(ranges))

  proved require every range in ranges { range.low.value().at_most(range.high.value()) }
  proved require low_sum.at_most(total.value()) and total.value().at_most(high_sum)

  claim is_shared_out(ranges, values(result), total.value())
  claim every index, range in ranges {
    result[index].value() == part_way(
      range.low.value(),
      range.high.value(),
      part_reaching(low_sum, high_sum, total.value()),
    )
  }

  lows = ranges.map(range => range.low)
  widths = ranges.map(range => range.high.sub(range.low))
  spec highs = ranges.map(range => range.high)
  proof laws.same_sum(values(lows), lows_of(ranges))
  proof laws.same_sum(values(highs), highs_of(ranges))
  proof widths_add_up(values(lows), values(highs), values(widths), ranges.size)

  // Without a tie, the amounts may be very long numbers, and there's no need to add them up.
  room = Fraction.sum(widths)
  part = if room.is_zero() { Fraction(0) } else { total.sub(Fraction.sum(lows)).div(room) }
  shares = ranges.map(range => range.low.add(part.mul(range.high.sub(range.low))))
  proof part_reaches_total(low_sum, high_sum, total.value(), part.value())
  proof equal_parts_share_out(ranges, values(lows), values(highs), values(shares), part.value())
  shares
}

// The claims above are written in terms of these definitions, which are never compiled.

// Each source has a share that it allows, and the shares add up to the total.
spec fn meets(sources: [Curve], shares: [Rational], total: Rational) -> Bool {
  shares.size == sources.size
    and sum_of(shares) == total
    and every index, source in sources { source.allows(shares[index]) }
}

spec fn cost_of(sources: [Curve], shares: [Rational]) -> Rational {
  require shares.size == sources.size

  sum_of(costs(sources, shares))
}

spec fn costs(sources: [Curve], shares: [Rational]) -> [Rational] {
  opaque

  require shares.size == sources.size
  claim result.size == shares.size
  claim every index in 0..shares.size { result[index] == sources[index].cost(shares[index]) }

  range_list(0, shares.size).map(index => sources[index].cost(shares[index]))
}

spec fn lowest(sources: [Curve]) -> Rational { sum_of(sources.map(source => source.low())) }

spec fn highest(sources: [Curve]) -> Rational { sum_of(sources.map(source => source.high())) }

spec fn supplied(sources: [Curve], price: Rational, takes_ties: Bool) -> Rational {
  sum_of(sources.map(source => source.supplied(price, takes_ties)))
}

// At this price, the sources would together choose to make this total.
spec fn clears(sources: [Curve], total: Rational, price: Rational) -> Bool {
  supplied(sources, price, false).at_most(total) and total.at_most(supplied(sources, price, true))
}

spec fn slopes_clear(curve: Curve, sources: [Curve]) -> Bool {
  every total: Rational {
    if curve.allows(total) { clears(sources, total, curve.slope(total)) }
  }
}

// Each source goes the same part of the way through the amounts that it would choose at this price.
spec fn fair_shares(sources: [Curve], total: Rational, price: Rational) -> [Rational] {
  part = part_reaching(supplied(sources, price, false), supplied(sources, price, true), total)
  sources.map(source => share_of(source, price, part))
}

spec fn share_of(source: Curve, price: Rational, part: Rational) -> Rational {
  part_way(source.supplied(price, false), source.supplied(price, true), part)
}

spec fn part_way(low: Rational, high: Rational, part: Rational) -> Rational {
  low.plus(part.times(high.minus(low)))
}

spec fn part_reaching(low: Rational, high: Rational, x: Rational) -> Rational {
  x.minus(low).divided_by(high.minus(low))
}

spec fn has_costs_of_fair_shares(curve: Curve, sources: [Curve]) -> Bool {
  every total: Rational {
    if curve.allows(total) {
      curve.cost(total) == cost_of(sources, fair_shares(sources, total, curve.slope(total)))
    }
  }
}
