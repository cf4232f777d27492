// What stays the same when a pool's sources are listed in another order, or pooled in groups.

part of pool

pub proof fn pooling_ignores_order(sources: List<Curve>, reordered: List<Curve>) {
  require is_permutation(sources, reordered)
  claim Pool(sources).curve() == Pool(reordered).curve() by {
    same_sources_same_curve(
      Pooled { sources, curve: Pool(sources).curve() },
      Pooled { sources: reordered, curve: Pool(reordered).curve() },
    )
  }
}

// A pool's curve can stand in for its sources.
pub proof fn pooling_ignores_grouping(group: Pool, nested: Pool, flat: Pool, others: List<Curve>) {
  require nested.sources == [group.curve()] + others, flat.sources == group.sources + others
  claim nested.curve() == flat.curve() by {
    grouped_sources_same_curve(
      Pooled { sources: group.sources, curve: group.curve() },
      Pooled { sources: nested.sources, curve: nested.curve() },
      Pooled { sources: flat.sources, curve: flat.curve() },
      others,
    )
  }
}

// A source gets the same share wherever it's listed.
pub proof fn splitting_ignores_order(a: Pool, b: Pool, total: Fraction, i: Int, j: Int) {
  require is_permutation(a.sources, b.sources), 0 <= i < a.sources.size, 0 <= j < b.sources.size
  require a.sources[i] == b.sources[j]
  require a.curve().allows(total.value())
  claim b.curve().allows(total.value())
      and a.split(total).shares[i] == b.split(total).shares[j] by {
    same_sources_same_curve(
      Pooled { sources: a.sources, curve: a.curve() },
      Pooled { sources: b.sources, curve: b.curve() },
    )
    price = a.curve().slope(total.value())
    same_source_same_share(a.sources, b.sources, total.value(), price, i, j)
    (first, second) = (a.split(total).shares, b.split(total).shares)
    prove values(first)[i] == values(second)[j]
    first[i].equals_by_value(second[j])
  }
}

// Another order of the sources gets a split too, with the same cost and prices.
pub proof fn step_costs_ignore_order(a: Pool, b: Pool, total: Fraction, step: Fraction) {
  require is_permutation(a.sources, b.sources)
  require is_multiple_in_reach(total.value(), a.sources, step.value())
  claim have_same_cost_and_prices(a.split_in_steps(total, step), b.split_in_steps(total, step)) by {
    reach_ignores_order(a.sources, b.sources, step.value())
    (first, second) = (a.split_in_steps(total, step), b.split_in_steps(total, step))
    same_sources_same_prices(a.sources, b.sources, first, second, total.value(), step.value())
  }
}

// Wherever a source is listed, its share is at most a step more than anywhere else.
pub proof fn order_moves_a_share_by_a_step(
  a: Pool,
  b: Pool,
  total: Fraction,
  step: Fraction,
  i: Int,
  j: Int,
) {
  require is_permutation(a.sources, b.sources), 0 <= i < a.sources.size, 0 <= j < b.sources.size
  require a.sources[i] == b.sources[j]
  require is_multiple_in_reach(total.value(), a.sources, step.value())
  claim a.split_in_steps(total, step).shares[i]
      .value()
      .at_most(b.split_in_steps(total, step).shares[j].value().plus(step.value())) by {
    reach_ignores_order(a.sources, b.sources, step.value())
    (first, second) = (a.split_in_steps(total, step), b.split_in_steps(total, step))
    same_source_near_share(a.sources, b.sources, first, second, total.value(), step.value(), i, j)
  }
}
