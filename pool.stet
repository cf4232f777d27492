// Several sources that share one load. pool_meaning.stet defines the terms in the public claims.

part sweep, stretch, split, step_search, step_split, order
part pool_meaning
part proofs/pool, proofs/changes, proofs/sweep, proofs/cheapest, proofs/stretch, proofs/order
part proofs/step_search, proofs/step_split, proofs/step_order

import big { Integer }
import ./apportion { apportion, is_apportioned, whole_part }
import ./curve { Counts, Curve, Offer, Range, StepRefusal, offers_rise_before }
import ./fraction { Fraction, values }
import ./integers { add_up, numbers }
import ./multiple as multiples { amount_of, count_down, is_multiple, multiple, steps_within }
import ./piece { Piece, is_paying }
import ./ranking { Entry, Ranking }
import ./rational as laws { Rational, sum_of, sum_of_first, zero }

// `offers` is what the sources supply together. They come in pairs, one for each price at which the
// supply changes: first the amount without the units that are tied at that price, and then with
// them. A pool keeps no costs, since each offer's can be as long as all the sources' numbers
// together.
pub type Pool { pub readonly sources: List<Curve>, offers: List<Offer> }
  claim is_total_supply(@offers, @sources)

Pool is Equal

fn offer_takes_ties(index: Int) -> Bool { index % 2 == 1 }

// With no sources, the only total is 0, and it costs nothing.
pub fn Pool.new(take sources: List<Curve>) -> Pool {
  claim result.sources == old sources
  claim never panics except ["deep recursion"]
  claim terminates

  offers = total_supply(sources)
  Pool { sources, offers }
}

// Returns the cheapest cost of each total that the sources can meet together. Each call works it
// out afresh, which for a large fleet can take far more time and memory than a split.
pub fn Pool.curve(self) -> Curve {
  claim never panics except ["deep recursion"]
  claim terminates
  claim is_pooled(result, @sources) and result.has_offers(@offers)

  curve = curve_of_offers(@offers, start_cost: @cost_of_offer(0))
  proof offers_make_slopes_clear(curve, @sources, @offers)
  proof same_slopes_same_costs(curve, @sources)
  curve
}

// However the sources share a total, the pooled curve allows it, and costs no more than they do.
pub proof fn Pool.no_shares_cost_less(self, shares: [Rational], total: Rational) {
  require meets(@sources, shares, total)
  claim @curve().allows(total) and @curve().cost(total).at_most(cost_of(@sources, shares)) by {
    Pooled { sources: @sources, curve: @curve() }.no_shares_cost_less(shares, total)
  }
}

fn Pool.range(self) -> Range {
  claim result.low.value() == lowest(@sources) and result.high.value() == highest(@sources)

  Range { low: @offers[0].amount, high: @offers[@offers.size - 1].amount }
}

// Returns the cheapest cost of an offer's amount. Its price is one of the sources' own slopes, so
// each one's share and cost there stay short, even if they're very long at a total nearby.
fn Pool.cost_of_offer(self, index: Size) -> Fraction {
  proved require index < @offers.size
  claim is_fair_cost(result.value(), @sources, @offers[index].amount.value())

  (price, takes_ties) = (@offers[index].price, offer_takes_ties(index))
  shares = @sources.map(source => source.supply_end(price, takes_ties))
  proof supply_is_cheapest(@sources, values(shares), price.value(), takes_ties)
  prove @offers[index].amount.value() == supplied(@sources, price.value(), takes_ties)
  Fraction.sum(costs_at(@sources, shares))
}

fn costs_at(sources: [Curve], shares: [Fraction]) -> List<Fraction> {
  proved require meets(sources, values(shares), sum_of(values(shares)))
  claim values(result) == costs(sources, values(shares))

  List.filled_by(shares.size, index => {
    sources[index].cost_at(shares[index]) else panic("a source only supplies what it allows")
  })
}

fn curve_of_offers(offers: [Offer], start_cost: Fraction) -> Curve {
  proved require offers.size > 0 and offers_rise_before(offers, offers.size)
  claim result.has_offers(offers) and result.cost(result.low()) == start_cost.value()

  Curve.of_supply(offers, start_cost) catch refusal {
    panic("a sum of supplies never falls, but {refusal}")
  }
}
