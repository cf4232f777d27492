// A cost curve turned around, so that it gives the amount supplied at each price.

part of curve

// A corner of a supply curve.
pub data Offer { price: Fraction, amount: Fraction }

// Returns the amounts that earn the most if each unit sells at this price. That's a single amount,
// unless the price is the slope of a straight piece, whose units all just break even.
pub fn Curve.supply_at(self, price: Fraction) -> Range {
  Range { low: @supply_end(price, takes_ties: false), high: @supply_end(price, takes_ties: true) }
}

// Returns the amount beyond which no unit is worth making.
fn Curve.supply_end(self, price: Fraction, takes_ties: Bool) -> Fraction {
  index = @pieces.partition_point(piece => pays(piece.slope_at(piece.end), price, takes_ties))
  piece = @pieces.get(index) else return @range().high
  if not pays(piece.slope_at(piece.start), price, takes_ties) { return piece.start }
  piece.amount_at_slope(price)
}

fn pays(slope: Fraction, price: Fraction, takes_ties: Bool) -> Bool {
  if takes_ties { slope.is_at_most(price) } else { slope.is_less_than(price) }
}

// Returns the whole supply curve, which runs straight from each offer to the next. Below the first
// price and above the last, the amount stays as it is.
pub fn Curve.supply(self) -> List<Offer> {
  var offers = List<Offer>()
  for piece in @pieces {
    offers.push(Offer { price: piece.slope_at(piece.start), amount: piece.start })
    offers.push(Offer { price: piece.slope_at(piece.end), amount: piece.end })
  }

  offers.dedup()
  offers
}

// Turns a supply curve back into a cost curve, whose first amount costs `start_cost`. Neither the
// amounts nor the prices may fall, but either may repeat.
pub fn Curve.of_supply(offers: [Offer], start_cost: Fraction) -> Curve fails Refusal {
  first = offers.first() else fail :empty
  var pieces = List<Piece>(), cost = start_cost
  for index in 1..offers.size {
    before = offers[index - 1]
    after = offers[index]
    if after.amount.is_less_than(before.amount) { fail :out_of_order(before.amount) }
    if after.price.is_less_than(before.price) { fail :slope_falls(before.amount) }
    if after.amount == before.amount { continue }

    piece = Piece.of_slopes(before.amount, after.amount, cost, before.price, after.price)
    cost = piece.cost_at(piece.end)
    pieces.push(piece)
  }

  if pieces.is_empty() { Curve.fixed(first.amount, start_cost) } else { Curve(pieces) }
}
