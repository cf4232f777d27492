// Several sources that share one load.

import ./curve { Curve, Offer, Range }
import ./fraction { Fraction }

// `curve` gives the cheapest cost of each total that the sources can meet together.
pub type Pool { pub readonly sources: List<Curve>, pub readonly curve: Curve }

// The shares are in the order of the pool's sources. `price` is the pooled curve's slope at the
// total, and each source would choose its share if it were paid that for each unit.
pub data Split { shares: List<Fraction>, cost: Fraction, price: Fraction }

pub data OutOfRange { total: Fraction, range: Range }

OutOfRange is Shown {
  fn text(self) -> Text {
    "the sources can meet a total from {@range.low} to {@range.high}, but not {@total}"
  }
}

// With no sources, the only total is 0, and it costs nothing.
pub fn Pool.new(take sources: List<Curve>) -> Pool {
  start_cost = Fraction.sum(sources.map(source => source.pieces[0].cost_at(source.range().low)))
  curve = Curve.of_supply(total_supply(sources), start_cost) catch refusal {
    panic("a sum of supplies never falls, but {refusal}")
  }

  Pool { sources, curve }
}

// Returns the cheapest way for the sources to meet this total.
pub fn Pool.split(self, total: Fraction) -> Split fails OutOfRange {
  price = @curve.slope_at(total) else fail OutOfRange { total, range: @curve.range() }
  cost = @curve.cost_at(total) else panic("a total that has a slope has a cost")
  shares = share_out(@sources.map(source => source.supply_at(price)), total)
    else panic("the sources can supply a total at its own price")
  Split { shares, cost, price }
}

// Picks an amount from each range so that they add up to the total, or returns none if they can't.
// Each is the same part of the way through its range, so that the order favors nobody.
fn share_out(ranges: [Range], total: Fraction) -> List<Fraction>? {
  least = Fraction.sum(ranges.map(range => range.low))
  most = Fraction.sum(ranges.map(range => range.high))
  if total.is_less_than(least) or most.is_less_than(total) { return none }

  room = most.sub(least)
  part = if room.is_zero() { Fraction(0) } else { total.sub(least).div(room) }
  ranges.map(range => range.low.add(part.mul(range.high.sub(range.low))))
}

// At this price the supply jumps by `jump`, and its growth for each unit of price changes by
// `bend`.
data SupplyChange { price: Fraction, jump: Fraction = Fraction(0), bend: Fraction = Fraction(0) }

// A load is cheapest when all the sources work to the same price. So the pool's supply at each
// price is the sum of theirs, which one sweep up through the prices finds.
fn total_supply(sources: [Curve]) -> List<Offer> {
  var changes = sources.flat_map(supply_changes)
  changes.sort_with((a, b) => a.price.is_less_than(b.price))

  var amount = Fraction.sum(sources.map(source => source.range().low))
  first = changes.first() else return [Offer { price: Fraction(0), amount }]

  var offers = List<Offer>(), price = first.price, growth = Fraction(0)
  for tied in changes.chunks_by(change => change.price) {
    amount = amount.add(growth.mul(tied[0].price.sub(price)))
    price = tied[0].price
    offers.push(Offer { price, amount })

    amount = amount.add(Fraction.sum(tied.map(change => change.jump)))
    growth = growth.add(Fraction.sum(tied.map(change => change.bend)))
    offers.push(Offer { price, amount })
  }

  offers
}

fn supply_changes(source: Curve) -> List<SupplyChange> {
  var changes = List<SupplyChange>()
  for piece in source.pieces {
    width = piece.end.sub(piece.start)
    start_price = piece.slope_at(piece.start)
    if piece.quadratic.is_zero() {
      changes.push(SupplyChange { price: start_price, jump: width })
    } else {
      end_price = piece.slope_at(piece.end)
      growth = width.div(end_price.sub(start_price))
      changes.push(SupplyChange { price: start_price, bend: growth })
      changes.push(SupplyChange { price: end_price, bend: growth.neg() })
    }
  }

  changes
}
