// A total's price and cost, from just the stretch of the pooled curve that holds the total.

part of pool

// `curve` runs from the pool's offer at `index` to the next, and `price` is its slope at the total.
// Its costs count from its own start, since the pool's cost there takes a pass over all the
// sources, and a price doesn't depend on it.
data Stretch { index: Size, curve: Curve, price: Fraction }

// Returns none if the total is out of range.
fn Pool.stretch_at(self, total: Fraction) -> Stretch? {
  claim (result is not none) == is_in_range(total.value(), @sources)
  claim if result is some(stretch) { stretch.is_of(self, total.value()) }

  index = try @find_stretch(total)
  curve = curve_of_offers(@offers[index..index + 2], start_cost: Fraction(0))
  price = curve.slope_at(total) else panic("the stretch holds the total")
  Stretch { index, curve, price }
}

// Returns the cheapest cost of the total that the stretch was found for.
fn Pool.cost_along(self, stretch: Stretch, total: Fraction) -> Fraction {
  spec shares = fair_shares(@sources, total.value(), stretch.price.value())

  proved require stretch.is_of(self, total.value())
  claim result.value() == cost_of(@sources, shares)

  start_cost = @cost_of_offer(stretch.index)
  rise = stretch.curve.cost_at(total) else panic("a total that has a slope has a cost")
  proof stretch_is_pooled(stretch, self, total.value())
  proof fair_cost_rises_alike(stretch.curve, @sources, start_cost.value(), total.value())
  start_cost.add(rise)
}

// Returns the position of the offer from which the supply runs straight through this total to the
// next offer, or none if the total is out of range. At a corner, it's the stretch before.
fn Pool.find_stretch(self, total: Fraction) -> Size? {
  claim (result is not none) == is_in_range(total.value(), @sources)
  claim if result is some(index) { @takes_slope_from(index, total.value()) }

  range = @range()
  if not range.has(total) { return none }

  var low = 0, high = @offers.size - 2
  while low < high {
    invariant offer_is_before(@offers[low], total.value(), @sources)
    invariant high == @offers.size - 2
      or not offer_is_before(@offers[high + 1], total.value(), @sources)

    middle = low + (high - low) / 2
    end = @offers[middle + 1].amount

    // The lowest total has no stretch before it, so it takes the first that has some width.
    if end.is_less_than(total) or end.is_at_most(range.low) {
      low = middle + 1
    } else {
      high = middle
    }
  }

  low
}
