// Parts of a whole, and numbers that move in proportion.

part of rational

// Multiplying a by `part` gives something from 0 to a.
pub spec fn takes_part_of(part: Rational, a: Rational) -> Bool {
  zero().at_most(part.times(a)) and part.times(a).at_most(a)
}

pub proof fn takes_part_of_any(part: Rational, a: Rational) {
  require zero().at_most(a)
  claim takes_part_of(part, a) == (a == zero() or 0 <= part.top <= part.bottom)

  ratio_is(part, part.top, part.bottom)
  ratio_is(a, a.top, a.bottom)
  ratio_equality(a.top, a.bottom, 0, 1)
  ratio_order(0, 1, a.top, a.bottom)
  ratio_times(part.top, part.bottom, a.top, a.bottom)
  ratio_order(0, 1, part.top * a.top, part.bottom * a.bottom)
  ratio_order(part.top * a.top, part.bottom * a.bottom, a.top, a.bottom)
}

// x is as far along from `start` to `end` as p is from `first` to `last`.
pub spec fn is_in_proportion(
  start: Rational,
  x: Rational,
  end: Rational,
  first: Rational,
  p: Rational,
  last: Rational,
) -> Bool {
  last.minus(first).times(x.minus(start)).equals(p.minus(first).times(end.minus(start)))
}

pub proof fn rate_holds_throughout(
  rate: Rational,
  start: Rational,
  x: Rational,
  end: Rational,
  first: Rational,
  p: Rational,
  last: Rational,
) {
  require first.below(last), is_in_proportion(start, x, end, first, p, last)
  require rate.times(last.minus(first)) == end.minus(start)
  claim rate.times(p.minus(first)) == x.minus(start)

  (width, risen) = (last.minus(first), rate.times(p.minus(first)))
  prove width.times(risen).equals(width.times(x.minus(start))) by {
    as_integers([rate, first, p, last], [start, x, end], [])
  }

  width_cancels(first, last, risen, x.minus(start))
}

pub proof fn line_is_in_proportion(
  climb: Rational,
  start: Rational,
  x: Rational,
  end: Rational,
  first: Rational,
  last: Rational,
) {
  require start.at_most(x), x.at_most(end), start.below(end), first.at_most(last)
  require climb.times(end.minus(start)) == last.minus(first)

  spec p = first.plus(x.minus(start).times(climb))

  claim is_in_proportion(start, x, end, first, p, last)
  claim first.at_most(p) and p.at_most(last)

  as_integers([climb, start, x, end], [first, last], [])
}
