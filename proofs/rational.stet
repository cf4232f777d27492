// How ratios of integers stand for the rationals. The laws of their arithmetic start from these.

part of rational

// Equal ratios have the same lowest terms.

proof fn dividing_reduces(top: Int, bottom: Int, common: Int) {
  require bottom > 0, common == gcd(max(top, -top), bottom)
  claim bottom / common > 0 and is_reduced(top / common, bottom / common)
  claim top / common * bottom == top * (bottom / common)

  size = max(top, -top)
  gcd_divides(size, bottom)
  gcd_scales(size / common, bottom / common, common)
  prove max(top / common, -(top / common)) == size / common
}

pub proof fn common_factor_divides(top: Int, bottom: Int, common: Int) {
  require bottom != 0, common == common_factor(top, bottom)
  claim common != 0 and top % common == 0 and bottom % common == 0

  gcd_divides(max(top, -top), max(bottom, -bottom))
}

pub proof fn quotients_are_reduced(top: Int, bottom: Int, common: Int, a: Int, b: Int) {
  require bottom != 0, common == common_factor(top, bottom)
  require a * common == top, b * common == bottom
  claim b > 0 and is_reduced(a, b)

  size = max(common, -common)
  gcd_scales(max(a, -a), b, size)
}

proof fn has_one_form(a: Rational, b: Rational) {
  require a.top * b.bottom == b.top * a.bottom
  claim a == b

  gcd_scales(max(a.top, -a.top), a.bottom, b.bottom)
  gcd_scales(max(b.top, -b.top), b.bottom, a.bottom)
  prove max(a.top, -a.top) * b.bottom == max(b.top, -b.top) * a.bottom
}

// Arithmetic on ratios that needn't be in their lowest terms.

pub proof fn ratio_is(a: Rational, top: Int, bottom: Int) {
  require bottom > 0, a.top * bottom == top * a.bottom
  claim a == ratio(top, bottom)

  has_one_form(a, ratio(top, bottom))
}

pub proof fn ratio_order(a: Int, b: Int, c: Int, d: Int) {
  require b > 0, d > 0
  claim ratio(a, b).at_most(ratio(c, d)) == (a * d <= c * b)
}

pub proof fn ratio_equality(a: Int, b: Int, c: Int, d: Int) {
  require b > 0, d > 0
  claim (ratio(a, b) == ratio(c, d)) == (a * d == c * b)

  if a * d == c * b { ratio_is(ratio(a, b), c, d) }
}

pub proof fn ratio_plus(a: Int, b: Int, c: Int, d: Int) {
  require b > 0, d > 0
  claim ratio(a, b).plus(ratio(c, d)) == ratio(a * d + c * b, b * d)

  x = ratio(a, b)
  y = ratio(c, d)
  ratio_equality(x.top * y.bottom + y.top * x.bottom, x.bottom * y.bottom, a * d + c * b, b * d)
}

pub proof fn ratio_minus(a: Int, b: Int, c: Int, d: Int) {
  require b > 0, d > 0
  claim ratio(a, b).minus(ratio(c, d)) == ratio(a * d - c * b, b * d)

  x = ratio(a, b)
  y = ratio(c, d)
  ratio_equality(x.top * y.bottom - y.top * x.bottom, x.bottom * y.bottom, a * d - c * b, b * d)
}

pub proof fn ratio_times(a: Int, b: Int, c: Int, d: Int) {
  require b > 0, d > 0
  claim ratio(a, b).times(ratio(c, d)) == ratio(a * c, b * d)

  x = ratio(a, b)
  y = ratio(c, d)
  ratio_equality(x.top * y.top, x.bottom * y.bottom, a * c, b * d)
}

pub proof fn factor_cancels(top: Int, bottom: Int, factor: Int) {
  require bottom > 0, factor != 0
  claim signed_ratio(top * factor, bottom * factor) == ratio(top, bottom)

  size = max(factor, -factor)
  ratio_equality(top * size, bottom * size, top, bottom)
}

pub proof fn ratio_quotient(a: Int, b: Int, c: Int, d: Int) {
  require b > 0, d > 0, c != 0
  claim signed_ratio(a * d, b * c).times(ratio(c, d)) == ratio(a, b)

  if c > 0 {
    ratio_times(a * d, b * c, c, d)
    ratio_equality(a * d * c, b * c * d, a, b)
  } else {
    ratio_times(-(a * d), -(b * c), c, d)
    ratio_equality(-(a * d) * c, -(b * c) * d, a, b)
  }
}

// Over a common denominator, a fact about rationals is one about integers.

pub spec fn common_bottom(terms: [Rational]) -> Int {
  opaque

  claim result > 0

  if terms.size == 0 { 1 } else { terms[0].bottom * common_bottom(terms[1..]) }
}

pub spec fn Rational.top_over(self, bottom: Int) -> Int {
  opaque
  @top * (bottom / @bottom)
}

proof fn divides_common_bottom(terms: [Rational], index: Int) {
  require 0 <= index < terms.size
  claim common_bottom(terms) == common_bottom(terms) / terms[index].bottom * terms[index].bottom

  if index > 0 { divides_common_bottom(terms[1..], index - 1) }
}

pub proof fn share_a_bottom(terms: [Rational]) {
  spec bottom = common_bottom(terms)

  claim every index in 0..terms.size {
    terms[index] == ratio(terms[index].top_over(bottom), bottom)
  } by {
    divides_common_bottom(terms, index)
    ratio_is(terms[index], terms[index].top_over(bottom), bottom)
  }
}

pub proof fn same_bottom(a: Int, b: Int, bottom: Int) {
  require bottom > 0
  claim ratio(a, bottom).plus(ratio(b, bottom)) == ratio(a + b, bottom)
  claim ratio(a, bottom).minus(ratio(b, bottom)) == ratio(a - b, bottom)
  claim ratio(a, bottom).at_most(ratio(b, bottom)) == (a <= b)
  claim ratio(b, bottom).at_most(ratio(a, bottom)) == (b <= a)

  ratio_plus(a, bottom, b, bottom)
  ratio_equality(a * bottom + b * bottom, bottom * bottom, a + b, bottom)
  ratio_minus(a, bottom, b, bottom)
  ratio_equality(a * bottom - b * bottom, bottom * bottom, a - b, bottom)
  ratio_order(a, bottom, b, bottom)
}
