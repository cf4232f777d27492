// Finds the price at which a pool's sources would together take a given number of steps.

part of pool

// The counts that earn the most at a price, for each source and for all of them together.
data StepSupply { price: Fraction, own: List<Counts>, total: Counts }

fn StepSupply.at(price: Fraction, sources: [Curve], step: Fraction) -> StepSupply {
  proved require all_take_steps(sources, step.value())
  claim result.price == price and result.is_from(sources, step.value())

  own = sources.map(source => source.best_counts(price, step))
  prove low_counts(own) == counts_supplied(sources, price.value(), step.value(), false)
  prove high_counts(own) == counts_supplied(sources, price.value(), step.value(), true)
  StepSupply { price, own, total: total_counts(own) }
}

// Returns the price of the step that brings the total up to this count, if the cheapest go first,
// or none if there's no such step. Any start gives the same answer, but a nearer one is quicker.
fn price_of_reaching(
  count: Integer,
  start: StepSupply,
  sources: [Curve],
  step: Fraction,
) -> Fraction? {
  proved require start.is_from(sources, step.value())
  claim is_price_of_reaching(result, sources, count.value(), step.value())

  proof supply_is_within_reach(sources, start.price.value(), step.value())
  if start.total.high.compare(count) < 0 { return walk_to(count, start, :up, sources, step) }
  if count.compare(start.total.low) <= 0 { return walk_to(count, start, :down, sources, step) }
  start.price
}

// A move changes a count by `sign`, and the step that it takes or gives back ends `to_step_end`
// above that count. A walk starts with the tied steps already taken if `takes_ties` is set.
table Direction | sign: Int | to_step_end: Int | takes_ties: Bool {
  up            | 1         | 1                | true
  down          | -1        | 0                | false
}

// Returns the end of these counts from which a walk sets out.
fn Direction.start_in(self, counts: Counts) -> Integer {
  if @takes_ties { counts.high } else { counts.low }
}

// Moves are ranked by what they add to the cost, so a saving counts as a negative price. This turns
// a step's price into its move's, and back.
fn Direction.apply_sign(self, take price: Fraction) -> Fraction {
  claim result.value() == @signed(price.value())

  if @sign > 0 { price } else { price.neg() }
}

// Moves one source at a time by one step, always where that adds the least cost or saves the most,
// until it comes to the step that ends at `count`.
fn walk_to(
  count: Integer,
  start: StepSupply,
  direction: Direction,
  sources: [Curve],
  step: Fraction,
) -> Fraction? {
  spec size = step.value()

  proved require start.is_from(sources, size)
  proved require direction.leads(
    direction.start_in(start.total).value() + direction.to_step_end,
    count.value(),
  )

  claim is_price_of_reaching(result, sources, count.value(), size)

  var counts = start.own.map(own => direction.start_in(own))
  var choices = Ranking(List.filled_by(sources.size, index => {
    price_of_move(sources[index], counts[index], direction, step)
  }))

  // The upper end of the step that's next to be taken or given back.
  var end = direction.start_in(start.total).add_int(direction.to_step_end)
  spec var price = start.price.value()
  proof supplied_counts_are_best(sources, numbers(counts), price, size, direction.takes_ties)
  loop {
    // Every source is at its best at the price of the latest move.
    invariant are_best_counts(sources, numbers(counts), price, size)
    invariant are_choices(choices, sources, numbers(counts), direction, size)
    invariant end.value() == numbers(counts).sum() + direction.to_step_end
    invariant direction.leads(end.value(), count.value())
    decreases max(count.value() - end.value(), end.value() - count.value())

    spec before = numbers(counts)
    best = choices.first() else {
      proof walk_is_over(sources, before, price, size, direction, choices)
      return none
    }

    proof best_move_sets_price(sources, before, price, size, direction, choices, best)
    spec price = direction.signed(best.key.value())
    if end.compare(count) == 0 { return direction.apply_sign(best.key) }

    at = best.position
    counts[at] = counts[at].add_int(direction.sign)
    choices.set(at, price_of_move(sources[at], counts[at], direction, step))
    end = end.add_int(direction.sign)
    prove numbers(counts) == before.with_item_at(at, before[at] + direction.sign)
  }
}

// Returns none if the source can go no further.
fn price_of_move(source: Curve, count: Integer, direction: Direction, step: Fraction) -> Fraction? {
  proved require zero().below(step.value())
  claim is_price_of_move(result, source, count.value(), direction, step.value())

  price = try match direction {
    :up => source.price_of_step(count, step)
    :down => source.price_of_step(count.add_int(-1), step)
  }

  direction.apply_sign(price)
}
