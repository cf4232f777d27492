// The laws of rational arithmetic.

part of rational

// Equal ratios have the same lowest terms.

proof fn dividing_reduces(top: Int, bottom: Int, common: Int) {
  require bottom > 0, common == gcd(max(top, -top), bottom)
  claim bottom / common > 0 and is_reduced(top / common, bottom / common)
  claim top / common * bottom == top * (bottom / common)

  size = max(top, -top)
  gcd_divides(size, bottom)
  gcd_scales(size / common, bottom / common, common)
  prove max(top / common, -(top / common)) == size / common
}

pub proof fn common_factor_divides(top: Int, bottom: Int, common: Int) {
  require bottom != 0, common == common_factor(top, bottom)
  claim common != 0 and top % common == 0 and bottom % common == 0

  gcd_divides(max(top, -top), max(bottom, -bottom))
}

pub proof fn quotients_are_reduced(top: Int, bottom: Int, common: Int, a: Int, b: Int) {
  require bottom != 0, common == common_factor(top, bottom)
  require a * common == top, b * common == bottom
  claim b > 0 and is_reduced(a, b)

  size = max(common, -common)
  gcd_scales(max(a, -a), b, size)
}

proof fn has_one_form(a: Rational, b: Rational) {
  require a.top * b.bottom == b.top * a.bottom
  claim a == b

  gcd_scales(max(a.top, -a.top), a.bottom, b.bottom)
  gcd_scales(max(b.top, -b.top), b.bottom, a.bottom)
  prove max(a.top, -a.top) * b.bottom == max(b.top, -b.top) * a.bottom
}

// Arithmetic on ratios that needn't be in their lowest terms.

pub proof fn ratio_is(a: Rational, top: Int, bottom: Int) {
  require bottom > 0, a.top * bottom == top * a.bottom
  claim a == ratio(top, bottom)

  has_one_form(a, ratio(top, bottom))
}

pub proof fn ratio_order(a: Int, b: Int, c: Int, d: Int) {
  require b > 0, d > 0
  claim ratio(a, b).at_most(ratio(c, d)) == (a * d <= c * b)
}

pub proof fn ratio_equality(a: Int, b: Int, c: Int, d: Int) {
  require b > 0, d > 0
  claim (ratio(a, b) == ratio(c, d)) == (a * d == c * b)

  if a * d == c * b { ratio_is(ratio(a, b), c, d) }
}

pub proof fn ratio_plus(a: Int, b: Int, c: Int, d: Int) {
  require b > 0, d > 0
  claim ratio(a, b).plus(ratio(c, d)) == ratio(a * d + c * b, b * d)

  x = ratio(a, b)
  y = ratio(c, d)
  ratio_equality(x.top * y.bottom + y.top * x.bottom, x.bottom * y.bottom, a * d + c * b, b * d)
}

pub proof fn ratio_minus(a: Int, b: Int, c: Int, d: Int) {
  require b > 0, d > 0
  claim ratio(a, b).minus(ratio(c, d)) == ratio(a * d - c * b, b * d)

  x = ratio(a, b)
  y = ratio(c, d)
  ratio_equality(x.top * y.bottom - y.top * x.bottom, x.bottom * y.bottom, a * d - c * b, b * d)
}

pub proof fn ratio_times(a: Int, b: Int, c: Int, d: Int) {
  require b > 0, d > 0
  claim ratio(a, b).times(ratio(c, d)) == ratio(a * c, b * d)

  x = ratio(a, b)
  y = ratio(c, d)
  ratio_equality(x.top * y.top, x.bottom * y.bottom, a * c, b * d)
}

pub proof fn factor_cancels(top: Int, bottom: Int, factor: Int) {
  require bottom > 0, factor != 0
  claim signed_ratio(top * factor, bottom * factor) == ratio(top, bottom)

  size = max(factor, -factor)
  ratio_equality(top * size, bottom * size, top, bottom)
}

pub proof fn ratio_quotient(a: Int, b: Int, c: Int, d: Int) {
  require b > 0, d > 0, c != 0
  claim signed_ratio(a * d, b * c).times(ratio(c, d)) == ratio(a, b)

  if c > 0 {
    ratio_times(a * d, b * c, c, d)
    ratio_equality(a * d * c, b * c * d, a, b)
  } else {
    ratio_times(-(a * d), -(b * c), c, d)
    ratio_equality(-(a * d) * c, -(b * c) * d, a, b)
  }
}

// The order. These two apply themselves.

pub proof fn order_is_total(a: Rational, b: Rational) {
  about a.at_most(b)
  claim a.at_most(b) or b.at_most(a)
  claim (a.at_most(b) and b.at_most(a)) == (a == b)

  if a.top * b.bottom == b.top * a.bottom { has_one_form(a, b) }
}

pub proof fn order_is_transitive(a: Rational, b: Rational, c: Rational) {
  about a.at_most(b), b.at_most(c)
  claim if a.at_most(b) and b.at_most(c) { a.at_most(c) }
}

// Sums and products.

pub proof fn adding_zero_changes_nothing(a: Rational) {
  claim zero().plus(a).equals(a) and a.plus(zero()).equals(a)

  as_integers([a], [], [])
}

pub proof fn times_zero_is_zero(a: Rational) {
  claim a.times(zero()).equals(zero()) and zero().times(a).equals(zero())

  as_integers([a], [], [])
}

// Over a common denominator, a fact about rationals is one about integers.

pub spec fn common_bottom(terms: [Rational]) -> Int {
  opaque

  claim result > 0

  if terms.size == 0 { 1 } else { terms[0].bottom * common_bottom(terms[1..]) }
}

pub spec fn Rational.top_over(self, bottom: Int) -> Int {
  opaque
  @top * (bottom / @bottom)
}

proof fn divides_common_bottom(terms: [Rational], index: Int) {
  require 0 <= index < terms.size
  claim common_bottom(terms) == common_bottom(terms) / terms[index].bottom * terms[index].bottom

  if index > 0 { divides_common_bottom(terms[1..], index - 1) }
}

pub proof fn share_a_bottom(terms: [Rational]) {
  spec bottom = common_bottom(terms)

  claim every index in 0..terms.size {
    terms[index] == ratio(terms[index].top_over(bottom), bottom)
  } by {
    divides_common_bottom(terms, index)
    ratio_is(terms[index], terms[index].top_over(bottom), bottom)
  }
}

pub proof fn same_bottom(a: Int, b: Int, bottom: Int) {
  require bottom > 0
  claim ratio(a, bottom).plus(ratio(b, bottom)) == ratio(a + b, bottom)
  claim ratio(a, bottom).minus(ratio(b, bottom)) == ratio(a - b, bottom)
  claim ratio(a, bottom).at_most(ratio(b, bottom)) == (a <= b)
  claim ratio(b, bottom).at_most(ratio(a, bottom)) == (b <= a)

  ratio_plus(a, bottom, b, bottom)
  ratio_equality(a * bottom + b * bottom, bottom * bottom, a + b, bottom)
  ratio_minus(a, bottom, b, bottom)
  ratio_equality(a * bottom - b * bottom, bottom * bottom, a - b, bottom)
  ratio_order(a, bottom, b, bottom)
}

pub proof fn sums_regroup(a: Rational, b: Rational, c: Rational, d: Rational) {
  claim a.plus(b).plus(c.plus(d)).equals(a.plus(c).plus(b.plus(d)))

  as_integers([a, b, c, d], [], [])
}

pub proof fn differences_regroup(a: Rational, b: Rational, c: Rational, d: Rational) {
  claim a.minus(b).plus(c.minus(d)).equals(a.plus(c).minus(b.plus(d)))

  as_integers([a, b, c, d], [], [])
}

pub proof fn sums_keep_order(a: Rational, b: Rational, c: Rational, d: Rational) {
  claim if a.at_most(b) and c.at_most(d) { a.plus(c).at_most(b.plus(d)) }

  as_integers([a, b, c, d], [], [])
}

pub proof fn difference_adds_back(a: Rational, b: Rational) {
  claim b.plus(a.minus(b)).equals(a)

  as_integers([a, b], [], [])
}

pub proof fn taking_more_leaves_less(a: Rational, b: Rational, c: Rational) {
  claim b.at_most(c) == a.minus(c).at_most(a.minus(b))

  as_integers([a, b, c], [], [])
}

pub proof fn subtracting_keeps_order(a: Rational, b: Rational, c: Rational) {
  claim b.at_most(c) == b.minus(a).at_most(c.minus(a))

  as_integers([a, b, c], [], [])
}

pub proof fn adding_keeps_order(a: Rational, b: Rational, c: Rational) {
  claim b.at_most(c) == a.plus(b).at_most(a.plus(c))

  as_integers([a, b, c], [], [])
}

pub proof fn minus_itself_is_zero(a: Rational) {
  claim a.minus(a).equals(zero())

  as_integers([a], [], [])
}

pub proof fn minus_adds_the_opposite(a: Rational, b: Rational) {
  claim a.minus(b).equals(a.plus(zero().minus(b)))

  as_integers([a, b], [], [])
}

pub proof fn products_distribute(a: Rational, b: Rational, c: Rational) {
  claim a.times(b.plus(c)) == a.times(b).plus(a.times(c))
  claim b.plus(c).times(a) == b.times(a).plus(c.times(a))

  terms = [a, b, c]
  bottom = common_bottom(terms)
  share_a_bottom(terms)
  (x, y, z) = (terms[0].top_over(bottom), terms[1].top_over(bottom), terms[2].top_over(bottom))
  same_bottom(y, z, bottom)
  ratio_times(x, bottom, y, bottom)
  ratio_times(x, bottom, z, bottom)
  ratio_times(x, bottom, y + z, bottom)
  same_bottom(x * y, x * z, bottom * bottom)
}

// Multiplying a by `part` gives something from 0 to a.
pub spec fn takes_part_of(part: Rational, a: Rational) -> Bool {
  zero().at_most(part.times(a)) and part.times(a).at_most(a)
}

pub proof fn takes_part_of_any(part: Rational, a: Rational) {
  require zero().at_most(a)
  claim takes_part_of(part, a) == (a == zero() or 0 <= part.top <= part.bottom)

  ratio_is(part, part.top, part.bottom)
  ratio_is(a, a.top, a.bottom)
  ratio_equality(a.top, a.bottom, 0, 1)
  ratio_order(0, 1, a.top, a.bottom)
  ratio_times(part.top, part.bottom, a.top, a.bottom)
  ratio_order(0, 1, part.top * a.top, part.bottom * a.bottom)
  ratio_order(part.top * a.top, part.bottom * a.bottom, a.top, a.bottom)
}

pub proof fn halfway_is_between(a: Rational, b: Rational) {
  claim a.at_most(b) == a.at_most(halfway(a, b)) and a.at_most(b) == halfway(a, b).at_most(b)
  claim a.below(b) == a.below(halfway(a, b)) and a.below(b) == halfway(a, b).below(b)

  as_integers([a, b, halfway(a, b)], [], [])
}

pub proof fn width_cancels(x: Rational, y: Rational, a: Rational, b: Rational) {
  require x.below(y)
  claim y.minus(x).times(a).at_most(y.minus(x).times(b)) == a.at_most(b)
  claim y.minus(x).times(b).at_most(y.minus(x).times(a)) == b.at_most(a)

  as_integers([x, y, a, b], [], [])
}

pub proof fn doubling(a: Rational) {
  claim a.times(ratio(2, 1)) == a.plus(a)

  ratio_is(a, a.top, a.bottom)
  ratio_times(a.top, a.bottom, 2, 1)
  same_bottom(a.top, a.top, a.bottom)
}

pub proof fn double_is_zero(a: Rational) { claim a.plus(a).equals(zero()) == a.equals(zero()) }

pub proof fn quotient_is_unique(a: Rational, divisor: Rational, quotient: Rational) {
  require divisor != zero(), quotient.times(divisor) == a
  claim quotient.equals(a.divided_by(divisor))

  other = a.divided_by(divisor)
  ratio_is(divisor, divisor.top, divisor.bottom)
  ratio_equality(divisor.top, divisor.bottom, 0, 1)
  ratio_equality(
    quotient.top * divisor.top,
    quotient.bottom * divisor.bottom,
    other.top * divisor.top,
    other.bottom * divisor.bottom,
  )
}

// x is as far along from `start` to `end` as p is from `first` to `last`.
pub spec fn is_in_proportion(
  start: Rational,
  x: Rational,
  end: Rational,
  first: Rational,
  p: Rational,
  last: Rational,
) -> Bool {
  last.minus(first).times(x.minus(start)).equals(p.minus(first).times(end.minus(start)))
}

pub proof fn rate_holds_throughout(
  rate: Rational,
  start: Rational,
  x: Rational,
  end: Rational,
  first: Rational,
  p: Rational,
  last: Rational,
) {
  require first.below(last), is_in_proportion(start, x, end, first, p, last)
  require rate.times(last.minus(first)) == end.minus(start)
  claim rate.times(p.minus(first)) == x.minus(start)

  (width, risen) = (last.minus(first), rate.times(p.minus(first)))
  prove width.times(risen).equals(width.times(x.minus(start))) by {
    as_integers([rate, first, p, last], [start, x, end], [])
  }

  width_cancels(first, last, risen, x.minus(start))
}

pub proof fn factors_swap(a: Rational, b: Rational, c: Rational) {
  claim a.times(c).times(b).equals(b.times(c).times(a))

  as_integers([a, b, c], [], [])
}

pub proof fn bends_cancel(rate: Rational, first: Rational, last: Rational, x: Rational) {
  claim rate.times(x.minus(first))
    .plus(zero().minus(rate).times(x.minus(last)))
    .equals(rate.times(last.minus(first)))

  as_integers([rate, first, last, x], [], [])
}

pub proof fn sign_of_gap(a: Rational, b: Rational) {
  claim a.at_most(b) == zero().at_most(b.minus(a)) and b.at_most(a) == b.minus(a).at_most(zero())
}

pub proof fn dearer_buys_more(
  x: Rational,
  y: Rational,
  x_cost: Rational,
  y_cost: Rational,
  cheap: Rational,
  dear: Rational,
) {
  require cheap.below(dear), cheap.times(y).minus(y_cost).at_most(cheap.times(x).minus(x_cost))
  require dear.times(x).minus(x_cost).at_most(dear.times(y).minus(y_cost))
  claim x.at_most(y)

  prove dear.minus(cheap).times(x).at_most(dear.minus(cheap).times(y)) by {
    as_integers([x, y, cheap, dear], [x_cost, y_cost], [])
  }
}

pub proof fn line_is_in_proportion(
  climb: Rational,
  start: Rational,
  x: Rational,
  end: Rational,
  first: Rational,
  last: Rational,
) {
  require start.at_most(x), x.at_most(end), start.below(end), first.at_most(last)
  require climb.times(end.minus(start)) == last.minus(first)

  spec p = first.plus(x.minus(start).times(climb))

  claim is_in_proportion(start, x, end, first, p, last)
  claim first.at_most(p) and p.at_most(last)

  as_integers([climb, start, x, end], [first, last], [])
}

pub proof fn step_is_undone(a: Rational, step: Rational) {
  claim a.plus(step).minus(a).equals(step)

  as_integers([a, step], [], [])
}

pub proof fn gaps_add(a: Rational, b: Rational, c: Rational) {
  claim b.minus(a).plus(c.minus(b)).equals(c.minus(a))

  as_integers([a, b, c], [], [])
}

// Doubling a positive number often enough takes it past any other.

pub spec fn doubled(a: Rational, times: Int) -> Rational {
  if times <= 0 { a } else { doubled(a, times - 1).plus(doubled(a, times - 1)) }
}

pub proof fn doubling_distributes(a: Rational, b: Rational, times: Int) {
  require times >= 0
  decreases times
  claim doubled(a.plus(b), times) == doubled(a, times).plus(doubled(b, times))

  if times > 0 {
    doubling_distributes(a, b, times - 1)
    (x, y) = (doubled(a, times - 1), doubled(b, times - 1))
    sums_regroup(x, y, x, y)
  }
}

proof fn doubling_grows(a: Rational, times: Int) {
  require zero().below(a), times >= 0
  decreases times
  claim ratio(times + 1, a.bottom).at_most(doubled(a, times))

  if times > 0 {
    doubling_grows(a, times - 1)
    (least, last) = (ratio(times, a.bottom), doubled(a, times - 1))
    sums_keep_order(least, last, least, last)
    same_bottom(times, times, a.bottom)
    same_bottom(times + 1, times + times, a.bottom)
  }
}

pub spec fn doublings_to_pass(a: Rational, limit: Rational) -> Int { max(limit.top, 0) * a.bottom }

pub proof fn doubling_passes_any(a: Rational, limit: Rational) {
  require zero().below(a)
  claim limit.below(doubled(a, doublings_to_pass(a, limit)))

  times = doublings_to_pass(a, limit)
  doubling_grows(a, times)
  ratio_order(times + 1, a.bottom, limit.top, limit.bottom)
}
