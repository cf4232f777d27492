// Sharing a load when each source can only take whole multiples of a step size.

part of pool

// The shares and their own `costs` are in the order of the pool's sources, and `cost` is the sum.
// `last_price` is what one step less would save, and `next_price` what one more would add, each
// divided by the step size. They're none where that total would be out of reach.
pub data StepSplit {
  shares: List<Fraction>,
  costs: List<Fraction>,
  cost: Fraction,
  last_price: Fraction?,
  next_price: Fraction?,
}

// Returns the lowest and highest totals that the sources can meet in steps of this size.
pub fn Pool.reach_in_steps(self, step: Fraction) -> Range fails StepRefusal {
  spec size = step.value()

  claim never panics except ["deep recursion"]
  claim terminates
  claim succeeds == all_take_steps(@sources, size)
  claim if fails refusal { is_fault_of_step(refusal, @sources, step) }
  claim if succeeds {
    result.low.value() == lowest_in_steps(@sources, size)
      and result.high.value() == highest_in_steps(@sources, size)
  }

  // Both ends can be met, and no total beyond them.
  claim if succeeds {
    meets_in_steps(
      @sources,
      amounts_of(fewest_counts(@sources, size), size),
      result.low.value(),
      size,
    )
      and meets_in_steps(
        @sources,
        amounts_of(most_counts(@sources, size), size),
        result.high.value(),
        size,
      )
  }

  claim if succeeds {
    every shares: List<Rational> {
      if meets_in_steps(@sources, shares, sum_of(shares), size) { result.covers(sum_of(shares)) }
    }
  }

  limits = limits_of_sources(@sources, step)
  proof reach_is_exact(@sources, size)
  total_counts(limits).amounts(step)
}

// Returns the cheapest way for the sources to meet this total in steps of this size.
pub fn Pool.split_in_steps(self, total: Fraction, step: Fraction) -> StepSplit fails StepRefusal {
  spec size = step.value()
  spec steps = steps_within(total.value(), size)

  claim never panics except ["deep recursion"]
  claim terminates
  claim succeeds == is_multiple_in_reach(total.value(), @sources, size)

  // With a step size above 0, a total is only refused if there's no way to meet it.
  claim if fails and zero().below(size) {
    every shares: List<Rational> { not meets_in_steps(@sources, shares, total.value(), size) }
  }

  claim if fails refusal {
    if all_take_steps(@sources, size) {
      is_fault_of_total(
        refusal,
        total,
        lowest_in_steps(@sources, size),
        highest_in_steps(@sources, size),
        size,
      )
    } else {
      is_fault_of_step(refusal, @sources, step)
    }
  }

  claim if succeeds {
    meets_in_steps(@sources, values(result.shares), total.value(), size)
  }

  claim if succeeds {
    values(result.costs) == costs(@sources, values(result.shares))
      and result.cost.value() == cost_of(@sources, values(result.shares))
  }

  // No other multiples cost less.
  claim if succeeds {
    every other: List<Rational> {
      if meets_in_steps(@sources, other, total.value(), size) {
        result.cost.value().at_most(cost_of(@sources, other))
      }
    }
  }

  claim if succeeds {
    is_price_of_reaching(result.last_price, @sources, steps, size)
      and is_price_of_reaching(result.next_price, @sources, steps + 1, size)
  }

  claim if succeeds and result.last_price is some(last) {
    follows_tie_rule(@sources, counts_of(values(result.shares), size), last.value(), size)
  }

  claim if succeeds {
    suits_clearing_prices(@sources, values(result.shares), total.value(), size)
  }

  proof if zero().below(size) {
    only_multiples_in_reach_are_met(@sources, total.value(), size)
  }

  count = count_of_total(total, @reach_in_steps(step), step)

  // At the ordinary split's price, each source supplies within a step of its ordinary amount. So
  // the search has about one step to go for each source, however small the steps are.
  proof reach_is_in_range(@sources, size)
  guess = @stretch_at(total)?.price else panic("a total that's within reach is in range")
  start = StepSupply.at(guess, @sources, step)
  last_price = price_of_reaching(count, start, @sources, step)
  next_price = price_of_reaching(count.add_int(1), start, @sources, step)

  // With neither price, no source has a choice, and any price will do.
  price = last_price else next_price else guess
  proof supply_is_within_reach(@sources, price.value(), size)

  // At that price, the sources would together choose just the count that's needed.
  prove clears_in_steps(@sources, steps, price.value(), size)
  counts = share_out_steps(StepSupply.at(price, @sources, step), count)
  shares = counts.map(taken => amount_of(taken, step))

  // Each source is at its best at one price, which is what makes the split the cheapest.
  prove values(shares) == amounts_of(numbers(counts), size)
  proof tie_rule_keeps_best(@sources, numbers(counts), price.value(), size)
  proof best_counts_are_cheapest(@sources, numbers(counts), price.value(), size)
  own_costs = costs_at(@sources, shares)
  StepSplit { shares, costs: own_costs, cost: Fraction.sum(own_costs), last_price, next_price }
}

// One total's next price is the last price of the total a step above it, and is what the cheapest
// cost rises by between them, divided by the step size.
pub proof fn step_prices_are_cost_changes(
  pool: Pool,
  less: Fraction,
  more: Fraction,
  step: Fraction,
) {
  require more.value() == less.value().plus(step.value())
  require is_multiple_in_reach(less.value(), pool.sources, step.value())
  require is_multiple_in_reach(more.value(), pool.sources, step.value())
  claim are_a_step_apart(
    pool.split_in_steps(less, step),
    pool.split_in_steps(more, step),
    step,
  ) by {
    (lower, upper) = (pool.split_in_steps(less, step), pool.split_in_steps(more, step))
    one_price_lies_between(pool.sources, lower, upper, less.value(), more.value(), step)
  }
}

// Returns the lowest and highest count that each source allows.
fn limits_of_sources(sources: [Curve], step: Fraction) -> List<Counts> fails StepRefusal {
  spec size = step.value()

  claim succeeds == all_take_steps(sources, size)
  claim if fails refusal { is_fault_of_step(refusal, sources, step) }
  claim if succeeds {
    low_counts(result) == fewest_counts(sources, size)
      and high_counts(result) == most_counts(sources, size)
  }

  if step.is_at_most(Fraction(0)) { fail :step_not_positive(step) }

  var limits = List<Counts>()
  for position, source in sources {
    invariant limits.size == position and every done in 0..position {
      sources[done].takes_steps_of(size)
        and limits[done].low.value() == sources[done].fewest_steps(size)
        and limits[done].high.value() == sources[done].most_steps(size)
    }

    counts = source.allowed_counts(step) else fail :no_multiple_in_source(position)
    limits.push(counts)
  }

  limits
}

fn total_counts(parts: [Counts]) -> Counts {
  claim result.low.value() == low_counts(parts).sum()
  claim result.high.value() == high_counts(parts).sum()

  (lows, highs) = (parts.map(counts => counts.low), parts.map(counts => counts.high))
  prove numbers(lows) == low_counts(parts) and numbers(highs) == high_counts(parts)
  Counts { low: add_up(lows), high: add_up(highs) }
}

fn count_of_total(total: Fraction, reach: Range, step: Fraction) -> Integer fails StepRefusal {
  spec size = step.value()

  proved require zero().below(size)
  claim succeeds == (reach.covers(total.value()) and is_multiple(total.value(), size))
  claim if succeeds { result.value() == steps_within(total.value(), size) }
  claim if fails refusal {
    is_fault_of_total(refusal, total, reach.low.value(), reach.high.value(), size)
  }

  if not reach.has(total) { fail :out_of_reach(total, reach) }

  count = count_down(total, step)
  below = amount_of(count, step)
  if below.is_less_than(total) {
    fail :between_multiples(below, amount_of(count.add_int(1), step))
  }

  count
}

// Each source takes its steps that are cheaper than the supply's price, and a part of its tied
// ones.
fn share_out_steps(supply: StepSupply, count: Integer) -> List<Integer> {
  spec lows = low_counts(supply.own)
  spec highs = high_counts(supply.own)

  proved require supply.total.low.value() == lows.sum()
    and lows.sum() <= count.value() <= highs.sum()
  proved require every index in 0..lows.size { lows[index] <= highs[index] }
  claim numbers(result).sum() == count.value()
    and is_apportioned_between(numbers(result), lows, highs)

  ties = supply.own.map(counts => counts.high.sub(counts.low))
  prove numbers(ties) == gaps(lows, highs)
  parts = apportion(count.sub(supply.total.low), ties)
  counts = List.filled_by(parts.size, index => supply.own[index].low.add(parts[index]))
  prove numbers(parts) == gaps(lows, numbers(counts))
  counts
}
