// Finds the price at which a pool's sources would together take a given number of steps.

part of pool

// The counts that earn the most at a price, for each source and for all of them together.
data StepSupply { price: Fraction, own: List<Counts>, total: Counts }

fn supply_in_steps(sources: [Curve], price: Fraction, step: Fraction) -> StepSupply {
  own = sources.map(source => source.best_counts(price, step))
  StepSupply { price, own, total: total_counts(own) }
}

// Returns the price of the step that brings the total up to this count, if the cheapest go first,
// or none if there's no such step. Any start gives the same answer, but a nearer one is quicker.
fn price_of_reaching(
  count: Integer,
  start: StepSupply,
  sources: [Curve],
  step: Fraction,
) -> Fraction? {
  if start.total.high.compare(count) < 0 { return walk_to(count, start, :up, sources, step) }
  if count.compare(start.total.low) <= 0 { return walk_to(count, start, :down, sources, step) }
  start.price
}

table Direction | sign: Int {
  up            | 1
  down          | -1
}

// Moves one source at a time by one step, always where that adds the least cost or saves the most,
// until it comes to the step that ends at `count`.
fn walk_to(
  count: Integer,
  start: StepSupply,
  direction: Direction,
  sources: [Curve],
  step: Fraction,
) -> Fraction? {
  var counts = start.own.map(own => if direction is :up { own.high } else { own.low })
  var choices = Ranking(List.filled_by(sources.size, index => {
    price_of_move(sources[index], counts[index], direction, step)
  }))

  // The upper end of the step that's next to be taken or given back.
  var end = if direction is :up { start.total.high.add_int(1) } else { start.total.low }
  loop {
    best = try choices.first()
    if end.compare(count) == 0 {
      return if direction is :up { best.key } else { best.key.neg() }
    }

    at = best.position
    counts[at] = counts[at].add_int(direction.sign)
    choices.set(at, price_of_move(sources[at], counts[at], direction, step))
    end = end.add_int(direction.sign)
  }
}

// A saving counts as a negative price. Returns none if the source can go no further.
fn price_of_move(source: Curve, count: Integer, direction: Direction, step: Fraction) -> Fraction? {
  match direction {
    :up => source.price_of_step(count, step)
    :down => (try source.price_of_step(count.add_int(-1), step)).neg()
  }
}
