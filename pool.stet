// Several sources that share one load.

import ./curve { Curve, Offer }
import ./fraction { Fraction }

// `curve` gives the cheapest cost of each total that the sources can meet together.
pub type Pool { pub readonly sources: List<Curve>, pub readonly curve: Curve }

// With no sources, the only total is 0, and it costs nothing.
pub fn Pool.new(take sources: List<Curve>) -> Pool {
  start_cost = Fraction.sum(sources.map(source => source.pieces[0].cost_at(source.range().low)))
  curve = Curve.of_supply(total_supply(sources), start_cost) catch refusal {
    panic("a sum of supplies never falls, but {refusal}")
  }

  Pool { sources, curve }
}

// At this price the supply jumps by `jump`, and its growth for each unit of price changes by
// `bend`.
data SupplyChange { price: Fraction, jump: Fraction = Fraction(0), bend: Fraction = Fraction(0) }

// A load is cheapest when all the sources work to the same price. So the pool's supply at each
// price is the sum of theirs, which one sweep up through the prices finds.
fn total_supply(sources: [Curve]) -> List<Offer> {
  var changes = sources.flat_map(supply_changes)
  changes.sort_with((a, b) => a.price.is_less_than(b.price))

  var amount = Fraction.sum(sources.map(source => source.range().low))
  first = changes.first() else return [Offer { price: Fraction(0), amount }]

  var offers = List<Offer>(), price = first.price, growth = Fraction(0)
  for tied in changes.chunks_by(change => change.price) {
    amount = amount.add(growth.mul(tied[0].price.sub(price)))
    price = tied[0].price
    offers.push(Offer { price, amount })

    amount = amount.add(Fraction.sum(tied.map(change => change.jump)))
    growth = growth.add(Fraction.sum(tied.map(change => change.bend)))
    offers.push(Offer { price, amount })
  }

  offers
}

fn supply_changes(source: Curve) -> List<SupplyChange> {
  var changes = List<SupplyChange>()
  for piece in source.pieces {
    width = piece.end.sub(piece.start)
    start_price = piece.slope_at(piece.start)
    if piece.quadratic.is_zero() {
      changes.push(SupplyChange { price: start_price, jump: width })
    } else {
      end_price = piece.slope_at(piece.end)
      growth = width.div(end_price.sub(start_price))
      changes.push(SupplyChange { price: start_price, bend: growth })
      changes.push(SupplyChange { price: end_price, bend: growth.neg() })
    }
  }

  changes
}
