// What the arithmetic on numerators and denominators means for the fractions' values.

part of fraction

proof fn parts_compare(x: Fraction, y: Fraction) {
  spec (a, b) = (x.numerator.value(), x.denominator.value())
  spec (c, d) = (y.numerator.value(), y.denominator.value())

  claim (x.value() == y.value()) == (a * d == c * b)
  claim x.value().at_most(y.value()) == (a * d <= c * b)
  claim y.value().at_most(x.value()) == (c * b <= a * d)

  laws.ratio_order(a, b, c, d)
}

proof fn sum_is_reduced(
  x: Fraction,
  y: Fraction,
  common: Int,
  mine: Int,
  theirs: Int,
  scaled: Fraction,
) {
  spec (a, b) = (x.numerator.value(), x.denominator.value())
  spec (c, d) = (y.numerator.value(), y.denominator.value())
  spec (top, bottom) = (scaled.numerator.value(), scaled.denominator.value() * mine * theirs)

  require common == common_factor(b, d), mine * common == b, theirs * common == d
  require scaled.is_reduced_from(a * theirs + c * mine, common)

  claim bottom > 0 and is_reduced(top, bottom)
  claim x.value().plus(y.value()) == ratio(top, bottom)

  whole = a * theirs + c * mine
  factor = common_factor(whole, common)
  laws.quotients_are_reduced(b, d, common, mine, theirs)
  prove common > 0 and mine > 0 and theirs > 0 and factor > 0

  // `mine` divides one term of the whole and has no factor of the other, and so does `theirs`.
  laws.factors_are_coprime(a, mine, 1, common)
  laws.factors_are_coprime(c, theirs, 1, common)
  laws.product_is_coprime(mine, a, theirs)
  laws.product_is_coprime(theirs, c, mine)
  laws.multiple_keeps_coprime(mine, a * theirs, c)
  laws.multiple_keeps_coprime(theirs, c * mine, a)

  // So neither has a factor of the top, and nor does any other part of the bottom.
  laws.factors_are_coprime(top, mine, factor, 1)
  laws.factors_are_coprime(top, theirs, factor, 1)
  laws.product_is_coprime(top, scaled.denominator.value(), mine)
  laws.product_is_coprime(top, scaled.denominator.value() * mine, theirs)

  laws.ratio_plus(a, b, c, d)
  laws.factor_cancels(whole, b * theirs, common)
  laws.factor_cancels(top, bottom, factor)
}

proof fn product_is_reduced(x: Fraction, y: Fraction, left: Fraction, right: Fraction) {
  spec (a, b) = (x.numerator.value(), x.denominator.value())
  spec (c, d) = (y.numerator.value(), y.denominator.value())
  spec (p, q) = (left.numerator.value(), left.denominator.value())
  spec (r, s) = (right.numerator.value(), right.denominator.value())

  require left.is_reduced_from(a, d), right.is_reduced_from(c, b)

  claim q * s > 0 and is_reduced(p * r, q * s)
  claim x.value().times(y.value()) == ratio(p * r, q * s)

  // Each factor of the top is coprime with each factor of the bottom.
  (first, second) = (common_factor(a, d), common_factor(c, b))
  laws.factors_are_coprime(p, s, first, second)
  laws.factors_are_coprime(r, q, second, first)
  laws.product_is_coprime(p, q, s)
  laws.product_is_coprime(r, q, s)
  laws.product_is_coprime(q * s, p, r)

  laws.ratio_times(a, b, c, d)
  laws.factor_cancels(p * r, q * s, first * second)
}

proof fn inverse_divides(x: Fraction, divisor: Fraction, top: Int, bottom: Int) {
  spec (a, b) = (x.numerator.value(), x.denominator.value())
  spec (c, d) = (divisor.numerator.value(), divisor.denominator.value())

  require divisor.value() != zero(), (top, bottom) == if c < 0 { (-d, -c) } else { (d, c) }

  claim bottom > 0 and is_reduced(top, bottom)
  claim x.value().times(ratio(top, bottom)) == x.value().divided_by(divisor.value())

  laws.ratio_times(a, b, top, bottom)
  laws.ratio_quotient(a, b, c, d)
  laws.quotient_is_unique(x.value(), divisor.value(), signed_ratio(a * d, b * c))
}
