// A curve whose source can only take whole multiples of a step size.

part of curve

// Why a call in steps has no answer. The first case that applies is given.
pub type StepRefusal =
  | step_not_positive(Fraction)
  // A curve that's asked for its supply holds no multiple.
  | no_multiple
  // The position, counted from 0, of a pool's first source that holds no multiple.
  | no_multiple_in_source(Size)
  // The total, and the reach.
  | out_of_reach(Fraction, Range)
  // The multiples just below and above the total.
  | between_multiples(Fraction, Fraction)

StepRefusal is Shown {
  fn text(self) -> Text {
    match self {
      :step_not_positive(step) => "a step size has to be above 0, but it's {step}"
      :no_multiple => "the curve's range holds no multiple of the step size"
      :no_multiple_in_source(position) =>
        "the source at position {position} holds no multiple of the step size"
      :out_of_reach(total, reach) =>
        "in steps, the sources can meet a total from {reach.low} to {reach.high}, but not {total}"
      :between_multiples(below, above) =>
        "the total isn't a multiple of the step size, but lies between {below} and {above}"
    }
  }
}

// The counts of steps from `low` to `high`, with both ends included.
internal data Counts { low: Integer, high: Integer }

internal fn Counts.amounts(self, step: Fraction) -> Range {
  claim result.low.value() == multiple(@low.value(), step.value())
  claim result.high.value() == multiple(@high.value(), step.value())

  Range { low: amount_of(@low, step), high: amount_of(@high, step) }
}

// Returns the lowest and highest of the allowed multiples that earn the most at this price.
pub fn Curve.supply_in_steps(self, price: Fraction, step: Fraction) -> Range fails StepRefusal {
  spec size = step.value()

  claim never panics except ["deep recursion"]
  claim terminates
  claim succeeds == @takes_steps_of(size)
  claim if fails refusal {
    if zero().below(size) {
      refusal is :no_multiple and @holds_no_multiple(size)
    } else {
      refusal == :step_not_positive(step)
    }
  }

  claim if succeeds {
    @earns_most_in_steps(result.low.value(), price.value(), size)
      and @earns_most_in_steps(result.high.value(), price.value(), size)
  }

  claim if succeeds {
    every x: Rational {
      (result.covers(x) and is_multiple(x, size)) == @earns_most_in_steps(x, price.value(), size)
    }
  }

  if step.is_at_most(Fraction(0)) { fail :step_not_positive(step) }
  if @allowed_counts(step) is none { fail :no_multiple }
  proof best_multiples_lie_between(self, price.value(), size)
  @best_counts(price, step).amounts(step)
}

// Returns none if the range holds no multiple.
internal fn Curve.allowed_counts(self, step: Fraction) -> Counts? {
  proved require zero().below(step.value())
  claim (result is not none) == @takes_steps_of(step.value())
  claim if result is none { @holds_no_multiple(step.value()) }
  claim if result is some(counts) {
    counts.low.value() == @fewest_steps(step.value())
      and counts.high.value() == @most_steps(step.value())
  }

  range = @range()
  (low, high) = (count_up(range.low, step), count_down(range.high, step))
  if low.compare(high) > 0 { return none }
  Counts { low, high }
}

internal fn Curve.best_counts(self, price: Fraction, step: Fraction) -> Counts {
  proved require @takes_steps_of(step.value())
  claim result.low.value() == @steps_supplied(price.value(), step.value(), false)
  claim result.high.value() == @steps_supplied(price.value(), step.value(), true)

  Counts {
    low: @supply_end_in_steps(price, step, takes_ties: false),
    high: @supply_end_in_steps(price, step, takes_ties: true),
  }
}

// Returns the count beyond which no step is worth taking. Every step that lies within the ordinary
// supply pays, and none beyond it does, so only the one across its end has to be priced.
fn Curve.supply_end_in_steps(self, price: Fraction, step: Fraction, takes_ties: Bool) -> Integer {
  proved require @takes_steps_of(step.value())
  claim result.value() == @steps_supplied(price.value(), step.value(), takes_ties)

  end = @supply_end(price, takes_ties)
  count = count_down(end, step)
  proof steps_stop_near(self, price.value(), step.value(), takes_ties, end.value(), count.value())
  takes_next = amount_of(count, step).is_less_than(@range().low)
    or (@price_of_step(count, step) is some(next) and pays(next, price, takes_ties))
  if takes_next { count.add_int(1) } else { count }
}

// Returns the price of the step from this count to the next, or none if either is out of range.
internal fn Curve.price_of_step(self, count: Integer, step: Fraction) -> Fraction? {
  spec from = count.value()
  spec size = step.value()

  proved require zero().below(size)
  claim (result is not none) == @has_step(from, size)
  claim if result is some(price) { price.value() == @step_price(from, size) }

  before = try @cost_at(amount_of(count, step))
  after = try @cost_at(amount_of(count.add_int(1), step))
  after.sub(before).div(step)
}
