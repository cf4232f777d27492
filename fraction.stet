// Exact fractions of any size. The cheapest split often has shares such as 100/3, so with floats or
// decimals the shares wouldn't add up, and a pool would depend on the order of its sources.

import big { Integer }

// A fraction is kept in its lowest terms, so `==` compares values.
pub type Fraction { pub readonly numerator: Integer, pub readonly denominator: Integer }

Fraction is Equal

pub fn Fraction.new(numerator: Int, denominator: Int = 1) -> Fraction {
  require denominator != 0

  Fraction.of_integers(Integer.from_int(numerator), Integer.from_int(denominator))
}

pub fn Fraction.of_integers(numerator: Integer, denominator: Integer) -> Fraction {
  require not denominator.is_zero()

  common = Integer.from_sign_and_magnitude(
    denominator.negative,
    numerator.magnitude.gcd(denominator.magnitude),
  )

  Fraction {
    numerator: divide_exactly(numerator, common),
    denominator: divide_exactly(denominator, common),
  }
}

fn divide_exactly(number: Integer, factor: Integer) -> Integer {
  division = number.div_rem_truncated(factor) else panic("a common factor isn't 0")
  if not division.remainder.is_zero() { panic("a common factor leaves no remainder") }
  division.quotient
}

pub fn Fraction.add(self, other: Fraction) -> Fraction {
  Fraction.of_integers(
    @numerator.mul(other.denominator).add(other.numerator.mul(@denominator)),
    @denominator.mul(other.denominator),
  )
}

pub fn Fraction.neg(self) -> Fraction {
  Fraction { numerator: @numerator.neg(), denominator: @denominator }
}

pub fn Fraction.sub(self, other: Fraction) -> Fraction { @add(other.neg()) }

pub fn Fraction.mul(self, other: Fraction) -> Fraction {
  Fraction.of_integers(@numerator.mul(other.numerator), @denominator.mul(other.denominator))
}

pub fn Fraction.div(self, divisor: Fraction) -> Fraction {
  require not divisor.is_zero()

  Fraction.of_integers(@numerator.mul(divisor.denominator), @denominator.mul(divisor.numerator))
}

pub fn Fraction.sum(terms: [Fraction]) -> Fraction {
  var total = Fraction(0)
  for term in terms { total = total.add(term) }
  total
}

// Returns -1, 0 or 1, as this fraction is less than, equal to or greater than the other.
pub fn Fraction.compare(self, other: Fraction) -> Int {
  @numerator.mul(other.denominator).compare(other.numerator.mul(@denominator))
}

pub fn Fraction.is_less_than(self, other: Fraction) -> Bool { @compare(other) < 0 }

pub fn Fraction.is_at_most(self, other: Fraction) -> Bool { @compare(other) <= 0 }

pub fn Fraction.is_zero(self) -> Bool { @numerator.is_zero() }

pub fn Fraction.is_negative(self) -> Bool { @numerator.negative }

pub fn Fraction.min(self, other: Fraction) -> Fraction {
  if @is_at_most(other) { self } else { other }
}

pub fn Fraction.max(self, other: Fraction) -> Fraction {
  if @is_at_most(other) { other } else { self }
}
