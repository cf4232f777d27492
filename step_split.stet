// Sharing a load when each source can only take whole multiples of a step size.

part of pool

// The shares and their own `costs` are in the order of the pool's sources, and `cost` is the sum.
// `last_price` is what one step less would save, and `next_price` what one more would add, each
// divided by the step size. They're none where that total would be out of reach.
pub data StepSplit {
  shares: List<Fraction>,
  costs: List<Fraction>,
  cost: Fraction,
  last_price: Fraction?,
  next_price: Fraction?,
}

// Returns the lowest and highest totals that the sources can meet in steps of this size.
pub fn Pool.reach_in_steps(self, step: Fraction) -> Range fails StepRefusal {
  total_counts(allowed_counts(@sources, step)).amounts(step)
}

// Returns the cheapest way for the sources to meet this total in steps of this size.
pub fn Pool.split_in_steps(self, total: Fraction, step: Fraction) -> StepSplit fails StepRefusal {
  count = count_of_total(total, @reach_in_steps(step), step)

  // At the ordinary split's price, each source supplies within a step of its ordinary amount. So
  // the search has about one step to go for each source, however small the steps are.
  guess = @curve.slope_at(total) else panic("a total that's within reach is in range")
  start = supply_in_steps(@sources, guess, step)
  last_price = price_of_reaching(count, start, @sources, step)
  next_price = price_of_reaching(count.add_int(1), start, @sources, step)

  // With neither price, no source has a choice, and any price will do.
  price = last_price else next_price else guess
  counts = share_out_steps(supply_in_steps(@sources, price, step), count)
  shares = counts.map(taken => amount_of(taken, step))
  own_costs = List.filled_by(shares.size, index => {
    @sources[index].cost_at(shares[index]) else panic("a source only supplies what it allows")
  })

  StepSplit { shares, costs: own_costs, cost: Fraction.sum(own_costs), last_price, next_price }
}

fn allowed_counts(sources: [Curve], step: Fraction) -> List<Counts> fails StepRefusal {
  if step.is_at_most(Fraction(0)) { fail :step_not_positive(step) }

  var allowed = List<Counts>()
  for position, source in sources {
    counts = source.allowed_counts(step) else fail :no_multiple_in_source(position)
    allowed.push(counts)
  }

  allowed
}

fn total_counts(parts: [Counts]) -> Counts {
  claim result.low.value() == low_counts(parts).sum()
  claim result.high.value() == high_counts(parts).sum()

  (lows, highs) = (parts.map(counts => counts.low), parts.map(counts => counts.high))
  prove numbers(lows) == low_counts(parts) and numbers(highs) == high_counts(parts)
  Counts { low: add_up(lows), high: add_up(highs) }
}

fn count_of_total(total: Fraction, reach: Range, step: Fraction) -> Integer fails StepRefusal {
  if not reach.has(total) { fail :out_of_reach(total, reach) }

  count = count_down(total, step)
  below = amount_of(count, step)
  if below.is_less_than(total) {
    fail :between_multiples(below, amount_of(count.add_int(1), step))
  }

  count
}

// Each source takes its steps that are cheaper than the supply's price, and a part of its tied
// ones.
fn share_out_steps(supply: StepSupply, count: Integer) -> List<Integer> {
  ties = supply.own.map(counts => counts.high.sub(counts.low))
  parts = apportion(count.sub(supply.total.low), ties)
  List.filled_by(parts.size, index => supply.own[index].low.add(parts[index]))
}
