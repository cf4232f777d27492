// Turns a fact about a few rationals into one about integers, whose algebra the prover knows.
//
// A lemma calls `as_integers` with its numbers, listed by degree. The terms of a sum or a
// comparison need the same degree, and degrees add up in a product. So if amounts have degree 1 and
// prices 2, costs have 3. The laws at the end then apply themselves, but only in such a lemma.

part of rational

// Each number is an integer over the unit to the power of its degree.
pub proof fn as_integers(ones: [Rational], twos: [Rational], threes: [Rational]) {
  spec terms = ones + twos + threes
  spec unit = common_bottom(terms)

  claim is_unit(unit)
  claim have_degree(ones, unit, 1) by { take_any_degree(terms, ones, 1) }
  claim have_degree(twos, unit, 2) by { take_any_degree(terms, twos, 2) }
  claim have_degree(threes, unit, 3) by { take_any_degree(terms, threes, 3) }
  claim zero().scales_to(0, unit, 1) by { zero_scales(unit, 1) }
  claim zero().scales_to(0, unit, 2)
  claim zero().scales_to(0, unit, 3)
}

// This means the same as `==`, in a form that the laws can prove.
pub inline spec fn Rational.equals(self, other: Rational) -> Bool {
  @at_most(other) and other.at_most(self)
}

spec fn is_unit(unit: Int) -> Bool {
  opaque
  unit > 0
}

spec fn scale(unit: Int, degree: Int) -> Int {
  opaque

  claim result > 0

  if degree <= 0 or unit <= 0 { 1 } else { unit * scale(unit, degree - 1) }
}

spec fn Rational.scaled(self, unit: Int, degree: Int) -> Int {
  opaque
  @top_over(scale(unit, degree))
}

spec fn Rational.has_degree(self, unit: Int, degree: Int) -> Bool {
  opaque
  self == ratio(@scaled(unit, degree), scale(unit, degree))
}

inline spec fn Rational.scales_to(self, top: Int, unit: Int, degree: Int) -> Bool {
  @has_degree(unit, degree) and @scaled(unit, degree) == top
}

// The prover only tries an `every` on items that something mentions, so this names the first eight.
inline spec fn have_degree(xs: [Rational], unit: Int, degree: Int) -> Bool {
  (xs.size <= 0 or xs[0].has_degree(unit, degree))
    and (xs.size <= 1 or xs[1].has_degree(unit, degree))
    and (xs.size <= 2 or xs[2].has_degree(unit, degree))
    and (xs.size <= 3 or xs[3].has_degree(unit, degree))
    and (xs.size <= 4 or xs[4].has_degree(unit, degree))
    and (xs.size <= 5 or xs[5].has_degree(unit, degree))
    and (xs.size <= 6 or xs[6].has_degree(unit, degree))
    and (xs.size <= 7 or xs[7].has_degree(unit, degree))
}

proof fn ratio_scales(x: Rational, top: Int, unit: Int, degree: Int) {
  require x == ratio(top, scale(unit, degree))
  claim x.scales_to(top, unit, degree)

  bottom = scale(unit, degree)
  common = gcd(max(top, -top), bottom)
  gcd_divides(max(top, -top), bottom)
  prove bottom == x.bottom * common and top == x.top * common
  prove bottom / x.bottom == common
}

proof fn zero_scales(unit: Int, degree: Int) {
  claim zero().scales_to(0, unit, degree)

  factor_cancels(0, 1, scale(unit, degree))
}

proof fn take_any_degree(terms: [Rational], xs: [Rational], degree: Int) {
  require degree > 0, every x in xs { terms.has(x) }
  claim have_degree(xs, common_bottom(terms), degree)

  unit = common_bottom(terms)
  share_a_bottom(terms)
  prove every x in xs { x.has_degree(unit, degree) } by {
    factor_cancels(x.top_over(unit), unit, scale(unit, degree - 1))
    ratio_scales(x, x.top_over(unit) * scale(unit, degree - 1), unit, degree)
  }
}

inline spec fn keeps_sum(a: Rational, b: Rational, unit: Int, k: Int) -> Bool {
  if a.has_degree(unit, k) and b.has_degree(unit, k) {
    a.plus(b).scales_to(a.scaled(unit, k) + b.scaled(unit, k), unit, k)
  }
}

inline spec fn keeps_difference(a: Rational, b: Rational, unit: Int, k: Int) -> Bool {
  if a.has_degree(unit, k) and b.has_degree(unit, k) {
    a.minus(b).scales_to(a.scaled(unit, k) - b.scaled(unit, k), unit, k)
  }
}

inline spec fn keeps_order(a: Rational, b: Rational, unit: Int, k: Int) -> Bool {
  if a.has_degree(unit, k) and b.has_degree(unit, k) {
    a.at_most(b) == (a.scaled(unit, k) <= b.scaled(unit, k))
  }
}

inline spec fn keeps_product(a: Rational, b: Rational, unit: Int, j: Int, k: Int) -> Bool {
  if a.has_degree(unit, j) and b.has_degree(unit, k) {
    a.times(b).scales_to(a.scaled(unit, j) * b.scaled(unit, k), unit, j + k)
  }
}

proof fn same_degree(a: Rational, b: Rational, unit: Int, k: Int) {
  claim keeps_sum(a, b, unit, k) and keeps_difference(a, b, unit, k) and keeps_order(a, b, unit, k)

  if a.has_degree(unit, k) and b.has_degree(unit, k) {
    (x, y) = (a.scaled(unit, k), b.scaled(unit, k))
    same_bottom(x, y, scale(unit, k))
    ratio_scales(a.plus(b), x + y, unit, k)
    ratio_scales(a.minus(b), x - y, unit, k)
  }
}

proof fn degrees_add(a: Rational, b: Rational, unit: Int, j: Int, k: Int) {
  require 1 <= j <= 2, k >= 1
  claim keeps_product(a, b, unit, j, k)

  if a.has_degree(unit, j) and b.has_degree(unit, k) {
    (x, y) = (a.scaled(unit, j), b.scaled(unit, k))
    unfold scale(unit, j) 3
    prove scale(unit, j + k) == scale(unit, j) * scale(unit, k)
    ratio_times(x, scale(unit, j), y, scale(unit, k))
    ratio_scales(a.times(b), x * y, unit, j + k)
  }
}

// Each law lists every degree, so that the prover can apply it to a whole formula in one round.

pub proof fn sums_scale(a: Rational, b: Rational, unit: Int) {
  about a.plus(b), is_unit(unit)
  claim keeps_sum(a, b, unit, 1) by { same_degree(a, b, unit, 1) }
  claim keeps_sum(a, b, unit, 2) by { same_degree(a, b, unit, 2) }
  claim keeps_sum(a, b, unit, 3) by { same_degree(a, b, unit, 3) }
}

pub proof fn differences_scale(a: Rational, b: Rational, unit: Int) {
  about a.minus(b), is_unit(unit)
  claim keeps_difference(a, b, unit, 1) by { same_degree(a, b, unit, 1) }
  claim keeps_difference(a, b, unit, 2) by { same_degree(a, b, unit, 2) }
  claim keeps_difference(a, b, unit, 3) by { same_degree(a, b, unit, 3) }
}

pub proof fn products_scale(a: Rational, b: Rational, unit: Int) {
  about a.times(b), is_unit(unit)
  claim keeps_product(a, b, unit, 1, 1) by { degrees_add(a, b, unit, 1, 1) }
  claim keeps_product(a, b, unit, 1, 2) by { degrees_add(a, b, unit, 1, 2) }
  claim keeps_product(a, b, unit, 2, 1) by { degrees_add(a, b, unit, 2, 1) }
}

pub proof fn order_scales(a: Rational, b: Rational, unit: Int) {
  about a.at_most(b), is_unit(unit)
  claim keeps_order(a, b, unit, 1) by { same_degree(a, b, unit, 1) }
  claim keeps_order(a, b, unit, 2) by { same_degree(a, b, unit, 2) }
  claim keeps_order(a, b, unit, 3) by { same_degree(a, b, unit, 3) }
}
