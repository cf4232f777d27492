// What the arithmetic on numerators and denominators means for the fractions' values.

part of fraction

proof fn parts_multiply_out(x: Fraction, y: Fraction) {
  spec (a, b) = (x.numerator.value(), x.denominator.value())
  spec (c, d) = (y.numerator.value(), y.denominator.value())

  claim x.value().plus(y.value()) == ratio(a * d + c * b, b * d)
  claim x.value().minus(y.value()) == ratio(a * d - c * b, b * d)
  claim x.value().times(y.value()) == ratio(a * c, b * d)

  laws.ratio_plus(a, b, c, d)
  laws.ratio_minus(a, b, c, d)
  laws.ratio_times(a, b, c, d)
}

proof fn parts_compare(x: Fraction, y: Fraction) {
  spec (a, b) = (x.numerator.value(), x.denominator.value())
  spec (c, d) = (y.numerator.value(), y.denominator.value())

  claim (x.value() == y.value()) == (a * d == c * b)
  claim x.value().at_most(y.value()) == (a * d <= c * b)
  claim y.value().at_most(x.value()) == (c * b <= a * d)

  laws.ratio_order(a, b, c, d)
}

proof fn common_factor_stays_out(x: Fraction, y: Fraction, common: Int, mine: Int, theirs: Int) {
  spec (a, b) = (x.numerator.value(), x.denominator.value())
  spec (c, d) = (y.numerator.value(), y.denominator.value())

  require common > 0, mine * common == b, theirs * common == d

  claim theirs > 0 and x.value().plus(y.value()) == ratio(a * theirs + c * mine, b * theirs)

  parts_multiply_out(x, y)
  laws.factor_cancels(a * theirs + c * mine, b * theirs, common)
}
