// Why the order and grouping of a pool's sources don't matter. Each pool's cheapest shares can be
// rearranged to suit the other, so neither costs more.

part of pool

// Some sources, and the curve that their pool would give.
spec data Pooled { sources: List<Curve>, curve: Curve } where is_pooled(curve, sources)

proof fn Pooled.no_shares_cost_less(self, shares: [Rational], total: Rational) {
  require meets(@sources, shares, total)
  claim @curve.allows(total) and @curve.cost(total).at_most(cost_of(@sources, shares))

  met_total_is_in_range(@sources, shares, total)
  price = @curve.slope(total)
  fair_shares_are_best(@sources, total, price)
  costs_no_less(@sources, fair_shares(@sources, total, price), shares, price)
}

inline spec fn matches_at(a: Pooled, b: Pooled, total: Rational) -> Bool {
  a.curve.allows(total) == b.curve.allows(total)
    and if a.curve.allows(total) { a.curve.cost(total) == b.curve.cost(total) }
}

spec fn costs_no_more(a: Pooled, b: Pooled, total: Rational) -> Bool {
  a.curve.allows(total) and a.curve.cost(total).at_most(b.curve.cost(total))
}

spec fn best_shares(pool: Pooled, total: Rational) -> [Rational] {
  opaque
  fair_shares(pool.sources, total, pool.curve.slope(total))
}

proof fn best_shares_meet(pool: Pooled, total: Rational) {
  require pool.curve.allows(total)
  claim meets(pool.sources, best_shares(pool, total), total)
  claim cost_of(pool.sources, best_shares(pool, total)) == pool.curve.cost(total)

  fair_shares_are_best(pool.sources, total, pool.curve.slope(total))
}

proof fn terms_ignore_order(a: [Curve], b: [Curve], term: fn(Curve) -> Rational) {
  require is_permutation(a, b)
  claim sum_of(a.map(term)) == sum_of(b.map(term))

  permutation_map(a, b, term)
  laws.sum_ignores_order(a.map(term), b.map(term))
}

proof fn supply_ignores_order(a: [Curve], b: [Curve], price: Rational) {
  require is_permutation(a, b)
  claim supplied(a, price, false) == supplied(b, price, false)
  claim supplied(a, price, true) == supplied(b, price, true)

  terms_ignore_order(a, b, source => source.supplied(price, false))
  terms_ignore_order(a, b, source => source.supplied(price, true))
}

proof fn same_source_same_share(
  a: [Curve],
  b: [Curve],
  total: Rational,
  price: Rational,
  i: Int,
  j: Int,
) {
  require is_permutation(a, b), 0 <= i < a.size, 0 <= j < b.size, a[i] == b[j]
  claim fair_shares(a, total, price)[i] == fair_shares(b, total, price)[j]

  supply_ignores_order(a, b, price)
  part = part_reaching(supplied(a, price, false), supplied(a, price, true), total)
  prove fair_shares(a, total, price)[i] == share_of(a[i], price, part)
  prove fair_shares(b, total, price)[j] == share_of(b[j], price, part)
}

proof fn fair_cost_goes_by_source(
  sources: [Curve],
  total: Rational,
  price: Rational,
  part: Rational,
) {
  require part
    == part_reaching(supplied(sources, price, false), supplied(sources, price, true), total)
  claim cost_of(sources, fair_shares(sources, total, price))
    == sum_of(sources.map(source => source.cost(share_of(source, price, part))))

  laws.same_sum(
    costs(sources, fair_shares(sources, total, price)),
    sources.map(source => source.cost(share_of(source, price, part))),
  )
}

proof fn reordered_costs_no_more(a: Pooled, b: Pooled, total: Rational) {
  require is_permutation(a.sources, b.sources), b.curve.allows(total)
  claim costs_no_more(a, b, total)

  price = b.curve.slope(total)
  part = part_reaching(supplied(b.sources, price, false), supplied(b.sources, price, true), total)
  supply_ignores_order(a.sources, b.sources, price)
  fair_shares_are_best(a.sources, total, price)
  a.no_shares_cost_less(fair_shares(a.sources, total, price), total)
  fair_cost_goes_by_source(a.sources, total, price, part)
  fair_cost_goes_by_source(b.sources, total, price, part)
  terms_ignore_order(a.sources, b.sources, source => source.cost(share_of(source, price, part)))
}

proof fn same_sources_same_curve(a: Pooled, b: Pooled) {
  require is_permutation(a.sources, b.sources)
  claim a.curve == b.curve

  prove every total: Rational { matches_at(a, b, total) } by {
    if b.curve.allows(total) { reordered_costs_no_more(a, b, total) }
    if a.curve.allows(total) { reordered_costs_no_more(b, a, total) }
  }

  a.curve.equals_by_costs(b.curve)
}

// Shares for two lists of sources are shares for the two lists joined, and the other way round.
proof fn shares_join(left: [Curve], right: [Curve], first: [Rational], second: [Rational]) {
  require first.size == left.size, second.size == right.size

  spec total = sum_of(first).plus(sum_of(second))

  claim sum_of(first + second) == total
  claim meets(left + right, first + second, total)
    == (meets(left, first, sum_of(first)) and meets(right, second, sum_of(second)))
  claim cost_of(left + right, first + second) == cost_of(left, first).plus(cost_of(right, second))

  laws.sums_join(costs(left, first), costs(right, second))
  laws.same_sum(costs(left + right, first + second), costs(left, first) + costs(right, second))
}

proof fn one_share(source: Curve, share: Rational) {
  claim sum_of([share]) == share and cost_of([source], [share]) == source.cost(share)
  claim meets([source], [share], share) == source.allows(share)

  laws.adding_zero_changes_nothing(share)
  laws.adding_zero_changes_nothing(source.cost(share))
}

proof fn flat_costs_no_more(
  group: Pooled,
  nested: Pooled,
  flat: Pooled,
  others: [Curve],
  total: Rational,
) {
  require nested.sources == [group.curve] + others, flat.sources == group.sources + others
  require nested.curve.allows(total)
  claim costs_no_more(flat, nested, total)

  best_shares_meet(nested, total)
  shares = best_shares(nested, total)
  (share, rest) = (shares[0], shares[1..])
  prove shares == [share] + rest
  shares_join([group.curve], others, [share], rest)
  one_share(group.curve, share)

  best_shares_meet(group, share)
  shares_join(group.sources, others, best_shares(group, share), rest)
  flat.no_shares_cost_less(best_shares(group, share) + rest, total)
}

proof fn nested_costs_no_more(
  group: Pooled,
  nested: Pooled,
  flat: Pooled,
  others: [Curve],
  total: Rational,
) {
  require nested.sources == [group.curve] + others, flat.sources == group.sources + others
  require flat.curve.allows(total)
  claim costs_no_more(nested, flat, total)

  best_shares_meet(flat, total)
  shares = best_shares(flat, total)
  (own, rest) = (shares[..group.sources.size], shares[group.sources.size..])
  prove shares == own + rest
  shares_join(group.sources, others, own, rest)

  share = sum_of(own)
  group.no_shares_cost_less(own, share)
  one_share(group.curve, share)
  shares_join([group.curve], others, [share], rest)
  nested.no_shares_cost_less([share] + rest, total)
  laws.sums_keep_order(
    group.curve.cost(share),
    cost_of(group.sources, own),
    cost_of(others, rest),
    cost_of(others, rest),
  )
}

proof fn grouped_sources_same_curve(group: Pooled, nested: Pooled, flat: Pooled, others: [Curve]) {
  require nested.sources == [group.curve] + others, flat.sources == group.sources + others
  claim nested.curve == flat.curve

  prove every total: Rational { matches_at(nested, flat, total) } by {
    if nested.curve.allows(total) { flat_costs_no_more(group, nested, flat, others, total) }
    if flat.curve.allows(total) { nested_costs_no_more(group, nested, flat, others, total) }
  }

  nested.curve.equals_by_costs(flat.curve)
}
