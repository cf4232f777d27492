// A cost curve turned around, so that it gives the amount supplied at each price.

part of curve

// A corner of a supply curve.
pub data Offer { price: Fraction, amount: Fraction }

// Returns the amounts that earn the most if each unit sells at this price. That's a single amount,
// unless the price is the slope of a straight piece, whose units all just break even.
pub fn Curve.supply_at(self, price: Fraction) -> Range {
  claim never panics except ["deep recursion"]
  claim terminates
  claim result.low.value().at_most(result.high.value())
  claim every x: Rational { result.covers(x) == @earns_most(x, price.value()) }
  claim result.low.value() == @supplied(price.value(), false)
  claim result.high.value() == @supplied(price.value(), true)

  low = @supply_end(price, takes_ties: false)
  high = @supply_end(price, takes_ties: true)
  proof best_amounts_lie_between(self, price.value(), low.value(), high.value())
  Range { low, high }
}

// Returns the amount beyond which no unit is worth making.
internal fn Curve.supply_end(self, price: Fraction, takes_ties: Bool) -> Fraction {
  claim is_supply_end(self, price.value(), takes_ties, result.value())
  claim result.value() == @supplied(price.value(), takes_ties)

  index = @count_paying_pieces(price, takes_ties)
  end = if index == @pieces.size {
    @range().high
  } else if pays(@pieces[index].slope_at(@pieces[index].start), price, takes_ties) {
    proof @pieces[index].is_convex_between(
      price.value(),
      @pieces[index].start.value(),
      @pieces[index].end.value(),
    )
    @pieces[index].amount_at_slope(price)
  } else {
    @pieces[index].start
  }

  proof supply_ends_at(self, price.value(), takes_ties, index, end.value())
  proof supplied_is_supply_end(self, price.value(), takes_ties)
  end
}

// Counts the pieces that are worth using right to their ends. They're the first ones.
fn Curve.count_paying_pieces(self, price: Fraction, takes_ties: Bool) -> Size {
  claim result <= @pieces.size and paying_pieces_stop(self, price.value(), takes_ties, result)

  var low = 0, high = @pieces.size
  while low < high {
    invariant low == 0 or pays_to_end(@pieces[low - 1], price.value(), takes_ties)
    invariant high == @pieces.size or not pays_to_end(@pieces[high], price.value(), takes_ties)

    middle = low + (high - low) / 2
    piece = @pieces[middle]
    if pays(piece.slope_at(piece.end), price, takes_ties) {
      low = middle + 1
    } else {
      high = middle
    }
  }

  low
}

fn pays(slope: Fraction, price: Fraction, takes_ties: Bool) -> Bool {
  claim result == is_paying(slope.value(), price.value(), takes_ties)

  if takes_ties { slope.is_at_most(price) } else { slope.is_less_than(price) }
}

// Returns the whole supply curve, which runs straight from each offer to the next. Below the first
// price and above the last, the amount stays as it is.
pub fn Curve.supply(self) -> List<Offer> {
  claim never panics except ["deep recursion"]
  claim terminates
  claim @has_offers(result) and every offer in result { @would_make(offer) }
  claim result[0].price.value() == @slope(@low())
  claim result[result.size - 1].price.value() == @slope(@high())
  claim every index in 1..result.size { result[index] != result[index - 1] }

  var offers = List<Offer>()
  for index, piece in @pieces {
    invariant offers.size == 2 * index

    offers.push(Offer { price: piece.slope_at(piece.start), amount: piece.start })
    offers.push(Offer { price: piece.slope_at(piece.end), amount: piece.end })
  }

  proof corners_are_offers(self, offers)
  proof repeats_can_go(self, offers)
  offers.dedup()
  offers
}

pub proof fn Curve.supply_turns_back(self, start_cost: Fraction) {
  require start_cost.value() == @cost(@low())
  claim Curve.of_supply(@supply(), start_cost) == self by {
    offers_settle_curve(Curve.of_supply(@supply(), start_cost), self, @supply())
  }
}

// Turns a supply curve back into a cost curve, whose first amount costs `start_cost`. Neither the
// amounts nor the prices may fall, but either may repeat.
pub fn Curve.of_supply(offers: [Offer], start_cost: Fraction) -> Curve fails Refusal {
  claim never panics except ["deep recursion"]
  claim terminates
  claim succeeds == (offers.size > 0 and offers_rise_before(offers, offers.size))
  claim if succeeds {
    result.has_offers(offers) and result.cost(result.low()) == start_cost.value()
  }

  claim if fails refusal {
    if offers.size == 0 {
      refusal is :empty
    } else {
      any index in 1..offers.size {
        offers_rise_before(offers, index)
          and is_fault_of_offer(refusal, offers[index - 1], offers[index])
      }
    }
  }

  first = offers.first() else fail :empty
  var pieces = List<Piece>(), cost = start_cost
  for index in 1..offers.size {
    invariant offers_rise_before(offers, index) and is_sound_before(pieces, pieces.size)
    invariant every done in 1..index { is_spanned(pieces, offers[done - 1], offers[done]) }
    invariant leads_up_to(pieces, first, start_cost.value(), offers[index - 1], cost.value())

    before = offers[index - 1]
    after = offers[index]
    if after.amount.is_less_than(before.amount) { fail :out_of_order(before.amount) }
    if after.price.is_less_than(before.price) { fail :slope_falls(before.amount) }

    proof after.amount.equals_by_value(before.amount)
    if after.amount == before.amount { continue }

    piece = Piece.of_slopes(before.amount, after.amount, cost, before.price, after.price)

    // The area under the slope takes less arithmetic on long numbers than the piece's formula.
    width = after.amount.sub(before.amount)
    mean_price = before.price.add(after.price).div(Fraction(2))
    proof piece.end_cost_is_area(mean_price.value())
    cost = cost.add(width.mul(mean_price))
    proof piece.bends_as_its_slopes_do()
    pieces.push(piece)
  }

  curve = if pieces.is_empty() {
    Curve.fixed(first.amount, start_cost)
  } else {
    Curve.of_sound(pieces)
  }

  proof spans_give_offers(curve, pieces, offers)
  curve
}
