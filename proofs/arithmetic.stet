// The laws of rational arithmetic.

part of rational

// The order. These two apply themselves.

pub proof fn order_is_total(a: Rational, b: Rational) {
  about a.at_most(b)
  claim a.at_most(b) or b.at_most(a)
  claim (a.at_most(b) and b.at_most(a)) == (a == b)

  if a.top * b.bottom == b.top * a.bottom { has_one_form(a, b) }
}

pub proof fn order_is_transitive(a: Rational, b: Rational, c: Rational) {
  about a.at_most(b), b.at_most(c)
  claim if a.at_most(b) and b.at_most(c) { a.at_most(c) }
}

// Sums and differences.

pub proof fn adding_zero_changes_nothing(a: Rational) {
  claim zero().plus(a).equals(a) and a.plus(zero()).equals(a)
}

pub proof fn minus_itself_is_zero(a: Rational) { claim a.minus(a).equals(zero()) }

pub proof fn minus_adds_the_opposite(a: Rational, b: Rational) {
  claim a.minus(b).equals(a.plus(zero().minus(b)))

  as_integers([a, b], [], [])
}

pub proof fn difference_adds_back(a: Rational, b: Rational) {
  claim b.plus(a.minus(b)).equals(a)

  as_integers([a, b], [], [])
}

pub proof fn step_is_undone(a: Rational, step: Rational) {
  claim a.plus(step).minus(a).equals(step)

  as_integers([a, step], [], [])
}

pub proof fn gaps_add(a: Rational, b: Rational, c: Rational) {
  claim b.minus(a).plus(c.minus(b)).equals(c.minus(a))

  as_integers([a, b, c], [], [])
}

pub proof fn sums_swap(a: Rational, b: Rational, c: Rational) {
  claim a.plus(b).plus(c).equals(a.plus(b.plus(c)))
  claim a.plus(b).plus(c).equals(a.plus(c).plus(b))

  as_integers([a, b, c], [], [])
}

pub proof fn sums_regroup(a: Rational, b: Rational, c: Rational, d: Rational) {
  claim a.plus(b).plus(c.plus(d)).equals(a.plus(c).plus(b.plus(d)))

  as_integers([a, b, c, d], [], [])
}

pub proof fn differences_regroup(a: Rational, b: Rational, c: Rational, d: Rational) {
  claim a.minus(b).plus(c.minus(d)).equals(a.plus(c).minus(b.plus(d)))

  as_integers([a, b, c, d], [], [])
}

// How adding and subtracting affect the order.

pub proof fn adding_keeps_order(a: Rational, b: Rational, c: Rational) {
  claim b.at_most(c) == a.plus(b).at_most(a.plus(c))

  as_integers([a, b, c], [], [])
}

pub proof fn sums_keep_order(a: Rational, b: Rational, c: Rational, d: Rational) {
  claim if a.at_most(b) and c.at_most(d) { a.plus(c).at_most(b.plus(d)) }

  as_integers([a, b, c, d], [], [])
}

pub proof fn subtracting_keeps_order(a: Rational, b: Rational, c: Rational) {
  claim b.at_most(c) == b.minus(a).at_most(c.minus(a))

  as_integers([a, b, c], [], [])
}

pub proof fn taking_more_leaves_less(a: Rational, b: Rational, c: Rational) {
  claim b.at_most(c) == a.minus(c).at_most(a.minus(b))

  as_integers([a, b, c], [], [])
}

pub proof fn sign_of_gap(a: Rational, b: Rational) {
  claim a.at_most(b) == zero().at_most(b.minus(a)) and b.at_most(a) == b.minus(a).at_most(zero())
}

// Products and quotients.

pub proof fn times_zero_is_zero(a: Rational) {
  claim a.times(zero()).equals(zero()) and zero().times(a).equals(zero())
}

pub proof fn products_distribute(a: Rational, b: Rational, c: Rational) {
  claim a.times(b.plus(c)) == a.times(b).plus(a.times(c))
  claim b.plus(c).times(a) == b.times(a).plus(c.times(a))

  terms = [a, b, c]
  bottom = common_bottom(terms)
  share_a_bottom(terms)
  (x, y, z) = (terms[0].top_over(bottom), terms[1].top_over(bottom), terms[2].top_over(bottom))
  same_bottom(y, z, bottom)
  ratio_times(x, bottom, y, bottom)
  ratio_times(x, bottom, z, bottom)
  ratio_times(x, bottom, y + z, bottom)
  same_bottom(x * y, x * z, bottom * bottom)
}

pub proof fn factors_swap(a: Rational, b: Rational, c: Rational) {
  claim a.times(c).times(b).equals(b.times(c).times(a))

  as_integers([a, b, c], [], [])
}

pub proof fn width_cancels(x: Rational, y: Rational, a: Rational, b: Rational) {
  require x.below(y)
  claim y.minus(x).times(a).at_most(y.minus(x).times(b)) == a.at_most(b)
  claim y.minus(x).times(b).at_most(y.minus(x).times(a)) == b.at_most(a)

  as_integers([x, y, a, b], [], [])
}

pub proof fn quotient_is_unique(a: Rational, divisor: Rational, quotient: Rational) {
  require divisor != zero(), quotient.times(divisor) == a
  claim quotient.equals(a.divided_by(divisor))

  other = a.divided_by(divisor)
  ratio_is(divisor, divisor.top, divisor.bottom)
  ratio_equality(divisor.top, divisor.bottom, 0, 1)
  ratio_equality(
    quotient.top * divisor.top,
    quotient.bottom * divisor.bottom,
    other.top * divisor.top,
    other.bottom * divisor.bottom,
  )
}

// Doubles and halves.

pub proof fn doubling(a: Rational) {
  claim a.times(ratio(2, 1)) == a.plus(a)

  ratio_is(a, a.top, a.bottom)
  ratio_times(a.top, a.bottom, 2, 1)
  same_bottom(a.top, a.top, a.bottom)
}

pub proof fn double_is_zero(a: Rational) { claim a.plus(a).equals(zero()) == a.equals(zero()) }

pub proof fn halfway_is_between(a: Rational, b: Rational) {
  claim a.at_most(b) == a.at_most(halfway(a, b)) and a.at_most(b) == halfway(a, b).at_most(b)
  claim a.below(b) == a.below(halfway(a, b)) and a.below(b) == halfway(a, b).below(b)

  as_integers([a, b, halfway(a, b)], [], [])
}
