type Denominator = i16 where it != 0
type Part = Int where -12 <= it <= 12
type Thousandths = Int where 0 <= it <= 999

test "arithmetic is exact" {
  expect Fraction(1, 10).add(Fraction(2, 10)) == Fraction(3, 10)
  expect Fraction(1, 2).sub(Fraction(5, 6)) == Fraction(-1, 3)
  expect Fraction(-2, 3).mul(Fraction(9, 4)) == Fraction(-3, 2)
  expect Fraction(2, 3).div(Fraction(-4, 9)) == Fraction(-3, 2)
  expect Fraction.sum([Fraction(1, 2), Fraction(1, 3), Fraction(1, 6)]) == Fraction(1)
  expect Fraction.sum([]) == Fraction(0)
}

// The parts are small, so they often share factors. The scale makes them long.
test "arithmetic gives the lowest terms of the plain formulas" (
  w: Part,
  x: Part,
  y: Part,
  z: Part,
) {
  if x == 0 or z == 0 { return }

  scale = Integer.from_int(6).pow(each(0, 60))
  (a, b) = (Integer.from_int(w), scale.mul_int(x))
  (c, d) = (scale.mul_int(y).add(each(Integer.from_int(0), a)), scale.mul_int(z))
  (left, right) = (Fraction.of_integers(a, b), Fraction.of_integers(c, d))
  expect left.add(right) == Fraction.of_integers(a.mul(d).add(c.mul(b)), b.mul(d))
  expect left.sub(right) == Fraction.of_integers(a.mul(d).sub(c.mul(b)), b.mul(d))
  expect left.mul(right) == Fraction.of_integers(a.mul(c), b.mul(d))
  if not c.is_zero() {
    expect left.div(right) == Fraction.of_integers(a.mul(d), b.mul(c))
  }
}

test "a sum is what its terms come to, one after another" (parts: List<(i16, Denominator)>) {
  terms = parts.map(((top, bottom)) => Fraction(top, bottom))
  var total = Fraction(0)
  for term in terms { total = total.add(term) }
  expect Fraction.sum(terms) == total
}

test "numbers may outgrow an Int" {
  huge = Fraction(each(Int.min_value(), Int.max_value()))
  expect huge.mul(huge).add(huge).div(huge).sub(huge) == Fraction(1)
}

test "long fractions add up as short ones do" (a: i16, b: Denominator, c: i16, d: Denominator) {
  (left, right, tiny) = (Fraction(a, b), Fraction(c, d), Fraction(7, 3).mul("1e-40"))
  expect left.mul(tiny).add(right.mul(tiny)) == left.add(right).mul(tiny)
}

test "a fraction is in its lowest terms" (top: i16, bottom: Denominator) {
  fraction = Fraction(top, bottom)
  common = Int(top).gcd(bottom) * Int(bottom).sign()
  expect fraction.numerator.to_int() == top / common
  expect fraction.denominator.to_int() == bottom / common
}

test "fractions are ordered as their floats are" (a: i16, b: Denominator, c: i16, d: Denominator) {
  left = Fraction(a, b)
  right = Fraction(c, d)
  is_less = F64(a) / F64(b) < F64(c) / F64(d)
  expect left.is_less_than(right) == is_less and right.is_at_most(left) == not is_less
  expect (left.compare(right) == 0) == (left == right)
  expect (left.min(right), left.max(right)) == if is_less { (left, right) } else { (right, left) }
  expect left.is_negative() == (F64(a) / F64(b) < 0.0) and left.is_zero() == (a == 0)
}

test "decimals and ratios are read exactly" {
  expect Fraction.read("12") == Fraction(12)
  expect Fraction.read("-0.25") == Fraction(-1, 4)
  expect Fraction.read("1.5e-3") == Fraction(3, 2000)
  expect Fraction.read("1.5e3") == Fraction(1500)
  expect Fraction.read("-100/6") == Fraction(-50, 3)
  expect Fraction.read("-0") == Fraction(0)
}

test "a bare point, a capital E and a sign on either side of a ratio are read" {
  expect Fraction.read(".5") == Fraction(1, 2) and Fraction.read("5.") == Fraction(5)
  expect Fraction.read("1E2") == Fraction(100)
  expect Fraction.read("3/-6") == Fraction(-1, 2) and Fraction.read("+1/2") == Fraction(1, 2)
}

test "any decimal is read as its digits say" (whole: u32, thousandths: Thousandths, exponent: i8) {
  sign = each("", "+", "-")
  var expected = Fraction(Int(whole) * 1000 + thousandths, if sign == "-" { -1000 } else { 1000 })
  for _ in 0..Int(exponent).abs() {
    expected = expected.mul(if exponent < 0 { Fraction(1, 10) } else { Fraction(10) })
  }

  expect Fraction.read("{sign}{whole}.{thousandths.zero_pad(3)}e{exponent}") == expected
}

test "other text isn't read" {
  expect Fraction.read(each("", ".", "1/0", "1/", "/2", "1/2/3", "0.5/2", " 1", "1,000", "inf"))
    is none
}

test "an exponent is limited, and written digits aren't" {
  expect Fraction.read("1e5000") == Fraction.read("1" + "0".repeat(5000))
  expect Fraction.read(each("1e5000", "1e-5000")) is not none
  expect Fraction.read(each("1e5001", "1e-5001", "1e99999999999999999999")) is none
}

test "a literal is a fraction" { expect Fraction(1).add("0.5").mul("2/3") == Fraction(1) }

test "a fraction prints as a decimal if that's exact" {
  expect "{Fraction(0)} {Fraction(100)} {Fraction(-1, 8)} {Fraction(-100, 3)}"
    == "0 100 -0.125 -100/3"
}

test "what's printed reads back" (top: Int, bottom: Denominator) {
  expect Fraction.read("{Fraction(top, bottom)}") == Fraction(top, bottom)
}

test "rounding goes to the nearest, and a tie to the even digit" {
  expect Fraction(200, 3).to_fixed(2) == "66.67"
  expect Fraction(-1, 8).to_fixed(2) == "-0.12"
  expect Fraction(7, 2).to_fixed(0) == "4"
  expect Fraction(-1, 1000).to_fixed(2) == "0.00"
}

test "any fraction is rounded to the nearest, with all its places" (top: i16, bottom: Denominator) {
  places = each(0, 1, 3)
  text = Fraction(top, bottom).to_fixed(places)
  expect (text.cut('.').1?.size else 0) == places

  scale = Fraction(Int(10).pow(places))
  units = (Fraction.read(text) else panic("{text} isn't a number")).mul(scale)
  error = units.sub(Fraction(top, bottom).mul(scale))
  distance = error.max(error.neg())
  expect distance.is_less_than("0.5")
    or (distance == Fraction(1, 2) and not units.numerator.magnitude.is_odd())
}

test "a float stands for the decimal that it prints as" {
  expect Fraction.from_float(0.1) == Fraction(1, 10)
  expect Fraction.from_float(each(F64.infinity(), 0.0 / 0.0)) is none
  expect Fraction.read("1e400")?.to_float() is none
}

test "a finite float comes back the same" (number: F64) {
  if number.is_finite() { expect Fraction.from_float(number)?.to_float() == number }
}
