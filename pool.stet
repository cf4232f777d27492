// Several sources that share one load. pool_meaning.stet defines the terms in the public claims.

part sweep, step_search, step_split
part pool_meaning
part proofs/pool, proofs/changes, proofs/sweep, proofs/cheapest, proofs/stretch, proofs/order
part proofs/step_search, proofs/step_split, proofs/step_order

import big { Integer }
import ./apportion { add_up, apportion, is_apportioned, numbers, whole_part }
import ./curve { Counts, Curve, Offer, Range, StepRefusal, offers_rise_before }
import ./fraction { Fraction, values }
import ./multiple as multiples { amount_of, count_down, is_multiple, multiple, steps_within }
import ./piece { Piece, is_paying }
import ./ranking { Entry, Ranking }
import ./rational as laws { Rational, sum_of, sum_of_first, zero }

// `offers` is what the sources supply together. A pool keeps no costs, since each offer's can be as
// long as all the sources' numbers together.
pub type Pool { pub readonly sources: List<Curve>, offers: List<Offer> }
  claim is_total_supply(@offers, @sources)

Pool is Equal

// The shares are in the order of the pool's sources. `price` is the pooled curve's slope at the
// total, and each source would choose its share if it were paid that for each unit.
pub data Split { shares: List<Fraction>, cost: Fraction, price: Fraction }

pub data OutOfRange { total: Fraction, range: Range }

OutOfRange is Shown {
  fn text(self) -> Text {
    "the sources can meet a total from {@range.low} to {@range.high}, but not {@total}"
  }
}

// With no sources, the only total is 0, and it costs nothing.
pub fn Pool.new(take sources: List<Curve>) -> Pool {
  claim result.sources == old sources
  claim never panics except ["deep recursion"]
  claim terminates

  offers = total_supply(sources)
  Pool { sources, offers }
}

// Returns the cheapest cost of each total that the sources can meet together. Each call works it
// out afresh, which for a large fleet can take far more time and memory than a split.
pub fn Pool.curve(self) -> Curve {
  claim never panics except ["deep recursion"]
  claim terminates
  claim is_pooled(result, @sources) and result.has_offers(@offers)

  curve = curve_of_offers(@offers, start_cost: @cost_of_offer(0))
  proof offers_make_slopes_clear(curve, @sources, @offers)
  proof same_slopes_same_costs(curve, @sources)
  curve
}

// However the sources share a total, the pooled curve allows it, and costs no more than they do.
pub proof fn Pool.no_shares_cost_less(self, shares: [Rational], total: Rational) {
  require meets(@sources, shares, total)
  claim @curve().allows(total) and @curve().cost(total).at_most(cost_of(@sources, shares)) by {
    Pooled { sources: @sources, curve: @curve() }.no_shares_cost_less(shares, total)
  }
}

pub proof fn pooling_ignores_order(sources: List<Curve>, reordered: List<Curve>) {
  require is_permutation(sources, reordered)
  claim Pool(sources).curve() == Pool(reordered).curve() by {
    same_sources_same_curve(
      Pooled { sources, curve: Pool(sources).curve() },
      Pooled { sources: reordered, curve: Pool(reordered).curve() },
    )
  }
}

// A pool's curve can stand in for its sources.
pub proof fn pooling_ignores_grouping(group: Pool, nested: Pool, flat: Pool, others: List<Curve>) {
  require nested.sources == [group.curve()] + others, flat.sources == group.sources + others
  claim nested.curve() == flat.curve() by {
    grouped_sources_same_curve(
      Pooled { sources: group.sources, curve: group.curve() },
      Pooled { sources: nested.sources, curve: nested.curve() },
      Pooled { sources: flat.sources, curve: flat.curve() },
      others,
    )
  }
}

// A source gets the same share wherever it's listed.
pub proof fn splitting_ignores_order(a: Pool, b: Pool, total: Fraction, i: Int, j: Int) {
  require is_permutation(a.sources, b.sources), 0 <= i < a.sources.size, 0 <= j < b.sources.size
  require a.sources[i] == b.sources[j]
  require a.curve().allows(total.value())
  claim b.curve().allows(total.value())
      and a.split(total).shares[i] == b.split(total).shares[j] by {
    same_sources_same_curve(
      Pooled { sources: a.sources, curve: a.curve() },
      Pooled { sources: b.sources, curve: b.curve() },
    )
    price = a.curve().slope(total.value())
    same_source_same_share(a.sources, b.sources, total.value(), price, i, j)
    (first, second) = (a.split(total).shares, b.split(total).shares)
    prove values(first)[i] == values(second)[j]
    first[i].equals_by_value(second[j])
  }
}

// Returns the cheapest way for the sources to meet this total.
pub fn Pool.split(self, total: Fraction) -> Split fails OutOfRange {
  claim never panics except ["deep recursion"]
  claim terminates
  claim succeeds == is_in_range(total.value(), @sources)

  // A total is only refused if there's no way to meet it.
  claim if fails {
    every shares: List<Rational> { not meets(@sources, shares, total.value()) }
  }

  claim if fails problem {
    problem.total == total
      and problem.range.low.value() == lowest(@sources)
      and problem.range.high.value() == highest(@sources)
  }

  claim if succeeds { meets(@sources, values(result.shares), total.value()) }
  claim if succeeds {
    result.cost.value() == cost_of(@sources, values(result.shares))
  }

  // No shift between the sources, small or large, lowers the cost.
  claim if succeeds {
    every other: List<Rational> {
      if meets(@sources, other, total.value()) {
        result.cost.value().at_most(cost_of(@sources, other))
      }
    }
  }

  claim if succeeds {
    every index, source in @sources {
      source.earns_most(result.shares[index].value(), result.price.value())
    }
  }

  claim if succeeds {
    values(result.shares) == fair_shares(@sources, total.value(), result.price.value())
  }

  // A split never makes the whole pooled curve, but has its cost and its slope.
  claim if succeeds and @curve() returns pooled {
    result.cost.value() == pooled.cost(total.value())
      and result.price.value() == pooled.slope(total.value())
      and pooled.is_marginal_cost(total.value(), result.price.value())
  }

  prove every other: List<Rational> {
    if meets(@sources, other, total.value()) { is_in_range(total.value(), @sources) }
  } by {
    met_total_is_in_range(@sources, other, total.value())
  }

  index = @find_stretch(total) else fail OutOfRange { total, range: @range() }

  // This is the only part of the pooled curve that a split needs.
  stretch = curve_of_offers(@offers[index..index + 2], start_cost: @cost_of_offer(index))
  proof stretch_is_pooled(stretch, self, index, total.value())
  price = stretch.slope_at(total) else panic("the stretch holds the total")
  supplies = @sources.map(source => source.supply_at(price))
  proof ranges_add_up(supplies, @sources, price.value())
  shares = share_out(supplies, total)

  proof are_fair_shares(values(shares), @sources, total.value(), price.value())

  // Each source is at its best at one price, which is what makes the split the cheapest.
  prove all_earn_most(@sources, values(shares), price.value())
  proof one_price_is_cheapest(@sources, values(shares), price.value())
  cost = stretch.cost_at(total) else panic("a total that has a slope has a cost")
  Split { shares, cost, price }
}

fn Pool.range(self) -> Range {
  claim result.low.value() == lowest(@sources) and result.high.value() == highest(@sources)

  Range { low: @offers[0].amount, high: @offers[@offers.size - 1].amount }
}

// Returns the position of the offer from which the supply runs straight through this total to the
// next offer, or none if the total is out of range. At a corner, it's the stretch before.
fn Pool.find_stretch(self, total: Fraction) -> Size? {
  claim (result is not none) == is_in_range(total.value(), @sources)
  claim if result is some(index) { @takes_slope_from(index, total.value()) }

  range = @range()
  if not range.has(total) { return none }

  var low = 0, high = @offers.size - 2
  while low < high {
    invariant offer_is_before(@offers[low], total.value(), @sources)
    invariant high == @offers.size - 2
      or not offer_is_before(@offers[high + 1], total.value(), @sources)

    middle = low + (high - low) / 2
    end = @offers[middle + 1].amount

    // The lowest total has no stretch before it, so it takes the first that has some width.
    if end.is_less_than(total) or end.is_at_most(range.low) {
      low = middle + 1
    } else {
      high = middle
    }
  }

  low
}

// Returns the cheapest cost of an offer's amount. Its price is one of the sources' own slopes, so
// each one's share and cost there stay short, even if they're very long at a total nearby.
fn Pool.cost_of_offer(self, index: Size) -> Fraction {
  proved require index < @offers.size
  claim is_fair_cost(result.value(), @sources, @offers[index].amount.value())

  // Offers come in pairs, and the second of each includes the tied units.
  (price, takes_ties) = (@offers[index].price, index % 2 == 1)
  shares = @sources.map(source => source.supply_end(price, takes_ties))
  proof supply_is_cheapest(@sources, values(shares), price.value(), takes_ties)
  prove @offers[index].amount.value() == supplied(@sources, price.value(), takes_ties)
  Fraction.sum(costs_at(@sources, shares))
}

fn costs_at(sources: [Curve], shares: [Fraction]) -> List<Fraction> {
  proved require meets(sources, values(shares), sum_of(values(shares)))
  claim values(result) == costs(sources, values(shares))

  List.filled_by(shares.size, index => {
    sources[index].cost_at(shares[index]) else panic("a source only supplies what it allows")
  })
}

fn curve_of_offers(offers: [Offer], start_cost: Fraction) -> Curve {
  proved require offers.size > 0 and offers_rise_before(offers, offers.size)
  claim result.has_offers(offers) and result.cost(result.low()) == start_cost.value()

  Curve.of_supply(offers, start_cost) catch refusal {
    panic("a sum of supplies never falls, but {refusal}")
  }
}

// Picks an amount from each range so that they add up to the total. Each is the same part of the
// way through its range, so that the order favors nobody.
fn share_out(ranges: [Range], total: Fraction) -> List<Fraction> {
  spec low_sum = sum_of(lows_of(ranges))
  spec high_sum = sum_of(highs_of(ranges))

  proved require every range in ranges { range.low.value().at_most(range.high.value()) }
  proved require low_sum.at_most(total.value()) and total.value().at_most(high_sum)

  claim is_shared_out(ranges, values(result), total.value())
  claim every index, range in ranges {
    result[index].value() == part_way(
      range.low.value(),
      range.high.value(),
      part_reaching(low_sum, high_sum, total.value()),
    )
  }

  lows = ranges.map(range => range.low)
  widths = ranges.map(range => range.high.sub(range.low))
  spec highs = ranges.map(range => range.high)
  proof laws.same_sum(values(lows), lows_of(ranges))
  proof laws.same_sum(values(highs), highs_of(ranges))
  proof widths_add_up(values(lows), values(highs), values(widths), ranges.size)

  // Without a tie, the amounts may be very long numbers, and there's no need to add them up.
  room = Fraction.sum(widths)
  part = if room.is_zero() { Fraction(0) } else { total.sub(Fraction.sum(lows)).div(room) }
  shares = ranges.map(range => range.low.add(part.mul(range.high.sub(range.low))))
  proof part_reaches_total(low_sum, high_sum, total.value(), part.value())
  proof equal_parts_share_out(ranges, values(lows), values(highs), values(shares), part.value())
  shares
}
