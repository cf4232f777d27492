// Why always making the best move keeps every source at its best for one price.

part of pool

spec fn low_counts(parts: [Counts]) -> [Int] {
  opaque

  claim result.size == parts.size
  claim every index in 0..parts.size { result[index] == parts[index].low.value() }

  parts.map(counts => counts.low.value())
}

spec fn high_counts(parts: [Counts]) -> [Int] {
  opaque

  claim result.size == parts.size
  claim every index in 0..parts.size { result[index] == parts[index].high.value() }

  parts.map(counts => counts.high.value())
}

spec fn StepSupply.is_from(self, sources: [Curve], step: Rational) -> Bool {
  all_take_steps(sources, step)
    and low_counts(@own) == counts_supplied(sources, @price.value(), step, false)
    and high_counts(@own) == counts_supplied(sources, @price.value(), step, true)
    and @total.low.value() == low_counts(@own).sum()
    and @total.high.value() == high_counts(@own).sum()
}

proof fn counts_are_in_order(a: [Int], b: [Int]) {
  require a.size == b.size, every index in 0..a.size { a[index] <= b[index] }
  decreases a.size
  claim a.sum() <= b.sum()
  claim if a.sum() == b.sum() {
    every index in 0..a.size { a[index] == b[index] }
  }

  if a.size > 0 { counts_are_in_order(a[..a.size - 1], b[..a.size - 1]) }
}

proof fn supply_is_within_reach(sources: [Curve], price: Rational, step: Rational) {
  require all_take_steps(sources, step)

  spec (fewest, most) = (fewest_counts(sources, step), most_counts(sources, step))
  spec lows = counts_supplied(sources, price, step, false)
  spec highs = counts_supplied(sources, price, step, true)

  claim fewest.sum() <= lows.sum() <= highs.sum() <= most.sum()
  claim every index in 0..sources.size { lows[index] <= highs[index] }

  prove every index in 0..sources.size {
    fewest[index] <= lows[index] <= highs[index] <= most[index]
  } by {
    sources[index].steps_supplied_never_fall(price, price, step)
  }
}

proof fn best_counts_clear(sources: [Curve], counts: [Int], price: Rational, step: Rational) {
  require all_take_steps(sources, step), are_best_counts(sources, counts, price, step)
  claim clears_in_steps(sources, counts.sum(), price, step)
  claim fewest_counts(sources, step).sum() <= counts.sum() <= most_counts(sources, step).sum()

  supply_is_within_reach(sources, price, step)
  counts_are_in_order(counts_supplied(sources, price, step, false), counts)
}

spec fn Direction.signed(self, price: Rational) -> Rational {
  if self is :up { price } else { zero().minus(price) }
}

// Going this way from one count comes to the other, or is there already.
inline spec fn Direction.leads(self, from: Int, to: Int) -> Bool {
  if self is :up { from <= to } else { to <= from }
}

// The lower end of the step that a move from this count takes or gives back.
inline spec fn Direction.step_from(self, count: Int) -> Int {
  if self is :up { count } else { count - 1 }
}

spec fn is_price_of_move(
  key: Fraction?,
  source: Curve,
  count: Int,
  direction: Direction,
  step: Rational,
) -> Bool {
  (key is not none) == source.has_step(direction.step_from(count), step)
    and if key is some(price) {
      price.value() == direction.signed(source.step_price(direction.step_from(count), step))
    }
}

spec fn are_choices(
  choices: Ranking,
  sources: [Curve],
  counts: [Int],
  direction: Direction,
  step: Rational,
) -> Bool {
  choices.size() == sources.size
    and counts.size == sources.size
    and every index in 0..sources.size {
      is_price_of_move(choices.key(index), sources[index], counts[index], direction, step)
    }
}

proof fn supplied_counts_are_best(
  sources: [Curve],
  counts: [Int],
  price: Rational,
  step: Rational,
  takes_ties: Bool,
) {
  spec supplied = counts_supplied(sources, price, step, takes_ties)

  require all_take_steps(sources, step), counts.size == sources.size
  require every index in 0..counts.size { counts[index] == supplied[index] }

  claim are_best_counts(sources, counts, price, step) and counts == supplied

  supply_is_within_reach(sources, price, step)
}

proof fn walk_is_over(
  sources: [Curve],
  counts: [Int],
  price: Rational,
  step: Rational,
  direction: Direction,
  choices: Ranking,
) {
  require all_take_steps(sources, step), are_best_counts(sources, counts, price, step)
  require are_choices(choices, sources, counts, direction, step)
  require every index in 0..sources.size { choices.key(index) is none }

  spec ends = if direction is :up {
    most_counts(sources, step)
  } else {
    fewest_counts(sources, step)
  }

  claim counts == ends

  prove every index in 0..sources.size { counts[index] == ends[index] } by {
    sources[index].steps_supplied_never_fall(price, price, step)
  }
}

proof fn signs_cancel(direction: Direction, a: Rational, b: Rational) {
  claim direction.signed(direction.signed(a)).equals(a)
  claim direction.signed(a).at_most(direction.signed(b))
    == if direction is :up { a.at_most(b) } else { b.at_most(a) }

  laws.as_integers([a, b], [], [])
}

// A source stays at its best while the price moves, until that passes the price of its next move.
proof fn count_stays_best(
  source: Curve,
  count: Int,
  price: Rational,
  later: Rational,
  step: Rational,
  direction: Direction,
) {
  spec from = direction.step_from(count)

  require source.takes_steps_of(step), source.is_best_count(count, price, step)
  require if direction is :up { price.at_most(later) } else { later.at_most(price) }
  require if source.has_step(from, step) {
    direction.signed(later).at_most(direction.signed(source.step_price(from, step)))
  }

  claim source.is_best_count(count, later, step)

  signs_cancel(direction, later, source.step_price(from, step))
  source.steps_supplied_never_fall(price.min(later), price.max(later), step)
  source.steps_supplied_never_fall(price.max(later), price.max(later), step)
  source.supplies_paying_step(from, later, step, direction is :down)
}

// At a step's own price, a source is at its best at either end of it.
proof fn move_stays_best(
  source: Curve,
  count: Int,
  price: Rational,
  step: Rational,
  direction: Direction,
) {
  spec from = direction.step_from(count)
  spec later = source.step_price(from, step)

  require source.takes_steps_of(step), source.is_best_count(count, price, step)
  require source.has_step(from, step)

  claim if direction is :up { price.at_most(later) } else { later.at_most(price) }
  claim source.is_best_count(count + direction.sign, later, step)

  source.supplies_paying_step(from, price, step, direction is :down)
  source.supplies_paying_step(from, later, step, false)
  source.supplies_paying_step(from, later, step, true)
}

proof fn best_move_sets_price(
  sources: [Curve],
  counts: [Int],
  price: Rational,
  step: Rational,
  direction: Direction,
  choices: Ranking,
  best: Entry,
) {
  require all_take_steps(sources, step), are_best_counts(sources, counts, price, step)
  require are_choices(choices, sources, counts, direction, step)
  require best.position < sources.size, choices.key(best.position) == best.key
  require every index in 0..sources.size {
    if choices.key(index) is some(key) { best.is_ahead_of(index, key) }
  }

  spec at = best.position
  spec later = direction.signed(best.key.value())
  spec moved = counts.with_item_at(at, counts[at] + direction.sign)
  spec end = counts.sum() + direction.to_step_end

  claim are_best_counts(sources, moved, later, step)
    and moved.sum() == counts.sum() + direction.sign
  claim fewest_counts(sources, step).sum() < end <= most_counts(sources, step).sum()
  claim counts_supplied(sources, later, step, false).sum() < end
  claim end <= counts_supplied(sources, later, step, true).sum()

  own = sources[at].step_price(direction.step_from(counts[at]), step)
  signs_cancel(direction, own, own)
  prove later == own and direction.signed(later) == best.key.value()
  move_stays_best(sources[at], counts[at], price, step, direction)
  prove every index in 0..sources.size {
    sources[index].is_best_count(counts[index], later, step)
  } by {
    prove is_price_of_move(choices.key(index), sources[index], counts[index], direction, step)
    count_stays_best(sources[index], counts[index], price, later, step, direction)
  }

  best_counts_clear(sources, counts, later, step)
  best_counts_clear(sources, moved, later, step)
}
