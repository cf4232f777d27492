// Sharing a load when each source can only take whole multiples of a step size.

part of pool

// Returns the lowest and highest totals that the sources can meet in steps of this size.
pub fn Pool.reach_in_steps(self, step: Fraction) -> Range fails StepRefusal {
  total_counts(allowed_counts(@sources, step)).amounts(step)
}

fn allowed_counts(sources: [Curve], step: Fraction) -> List<Counts> fails StepRefusal {
  if step.is_at_most(Fraction(0)) { fail :step_not_positive(step) }

  var allowed = List<Counts>()
  for position, source in sources {
    counts = source.allowed_counts(step) else fail :no_multiple_in_source(position)
    allowed.push(counts)
  }

  allowed
}

fn total_counts(parts: [Counts]) -> Counts {
  Counts {
    low: add_up(parts.map(counts => counts.low)),
    high: add_up(parts.map(counts => counts.high)),
  }
}
