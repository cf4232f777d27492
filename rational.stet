// The rational numbers, for claims to use. Nothing here is compiled.
//
// Each number has only one form, so a proof can put one in place of another that's `==` to it. The
// arithmetic is opaque, so that other proofs go by the laws in proofs/arithmetic.stet, and never
// have to multiply out denominators.

part proofs/rational, proofs/arithmetic, proofs/coprime, proofs/algebra
part proofs/sums, proofs/proportion, proofs/doubling

import ./divisor { gcd, gcd_divides, gcd_scales }

pub spec data Rational { top: Int, bottom: Int } where bottom > 0 and is_reduced(top, bottom)

pub spec fn is_reduced(top: Int, bottom: Int) -> Bool {
  opaque
  bottom > 0 and gcd(max(top, -top), bottom) == 1
}

// The greatest common divisor, with the sign that makes the bottom positive.
pub spec fn common_factor(top: Int, bottom: Int) -> Int {
  size = gcd(max(top, -top), max(bottom, -bottom))
  if bottom < 0 { -size } else { size }
}

pub spec fn ratio(top: Int, bottom: Int) -> Rational {
  opaque

  require bottom > 0
  claim result.top * bottom == top * result.bottom

  common = gcd(max(top, -top), bottom)
  proof dividing_reduces(top, bottom, common)
  Rational { top: top / common, bottom: bottom / common }
}

pub spec fn signed_ratio(top: Int, bottom: Int) -> Rational {
  require bottom != 0

  if bottom > 0 { ratio(top, bottom) } else { ratio(-top, -bottom) }
}

pub spec fn zero() -> Rational { ratio(0, 1) }

pub spec fn Rational.plus(self, other: Rational) -> Rational {
  opaque
  ratio(@top * other.bottom + other.top * @bottom, @bottom * other.bottom)
}

pub spec fn Rational.minus(self, other: Rational) -> Rational {
  opaque
  ratio(@top * other.bottom - other.top * @bottom, @bottom * other.bottom)
}

pub spec fn Rational.times(self, other: Rational) -> Rational {
  opaque
  ratio(@top * other.top, @bottom * other.bottom)
}

pub spec fn Rational.divided_by(self, other: Rational) -> Rational {
  opaque

  claim if other == zero() { result == zero() } else { result.times(other) == self }

  proof ratio_is(self, @top, @bottom)
  proof ratio_is(other, other.top, other.bottom)
  proof ratio_equality(other.top, other.bottom, 0, 1)

  if other.top == 0 { return zero() }
  proof ratio_quotient(@top, @bottom, other.top, other.bottom)
  signed_ratio(@top * other.bottom, @bottom * other.top)
}

pub spec fn halfway(a: Rational, b: Rational) -> Rational {
  opaque

  claim result.plus(result) == a.plus(b)

  sum = a.plus(b)
  proof same_bottom(sum.top, sum.top, 2 * sum.bottom)
  proof ratio_is(sum, 2 * sum.top, 2 * sum.bottom)
  ratio(sum.top, 2 * sum.bottom)
}

pub spec fn Rational.at_most(self, other: Rational) -> Bool {
  opaque
  @top * other.bottom <= other.top * @bottom
}

pub inline spec fn Rational.below(self, other: Rational) -> Bool { not other.at_most(self) }

pub inline spec fn Rational.min(self, other: Rational) -> Rational {
  if @at_most(other) { self } else { other }
}

pub inline spec fn Rational.max(self, other: Rational) -> Rational {
  if @at_most(other) { other } else { self }
}

pub spec fn sum_of_first(count: Int, terms: [Rational]) -> Rational {
  require 0 <= count <= terms.size

  if count == 0 { zero() } else { sum_of_first(count - 1, terms).plus(terms[count - 1]) }
}

pub inline spec fn sum_of(terms: [Rational]) -> Rational { sum_of_first(terms.size, terms) }
