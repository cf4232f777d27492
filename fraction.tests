type Denominator = i16 where it != 0

test "arithmetic is exact" {
  expect Fraction(1, 10).add(Fraction(2, 10)) == Fraction(3, 10)
  expect Fraction(1, 2).sub(Fraction(5, 6)) == Fraction(-1, 3)
  expect Fraction(-2, 3).mul(Fraction(9, 4)) == Fraction(-3, 2)
  expect Fraction(2, 3).div(Fraction(-4, 9)) == Fraction(-3, 2)
  expect Fraction.sum([Fraction(1, 2), Fraction(1, 3), Fraction(1, 6)]) == Fraction(1)
  expect Fraction.sum([]) == Fraction(0)
}

test "numbers may outgrow an Int" {
  huge = Fraction(each(Int.min_value(), Int.max_value()))
  expect huge.mul(huge).add(huge).div(huge).sub(huge) == Fraction(1)
}

test "a fraction is in its lowest terms" (top: i16, bottom: Denominator) {
  fraction = Fraction(top, bottom)
  common = Int(top).gcd(bottom) * Int(bottom).sign()
  expect fraction.numerator.to_int() == top / common
  expect fraction.denominator.to_int() == bottom / common
}

test "fractions are ordered as their floats are" (a: i16, b: Denominator, c: i16, d: Denominator) {
  left = Fraction(a, b)
  right = Fraction(c, d)
  is_less = F64(a) / F64(b) < F64(c) / F64(d)
  expect left.is_less_than(right) == is_less and right.is_at_most(left) == not is_less
  expect (left.compare(right) == 0) == (left == right)
  expect (left.min(right), left.max(right)) == if is_less { (left, right) } else { (right, left) }
  expect left.is_negative() == (F64(a) / F64(b) < 0.0) and left.is_zero() == (a == 0)
}
