// Multiples of a step are ordered and added as their counts are.

part of multiple

proof fn multiple_compares(count: Int, a: Int, b: Int, c: Int, d: Int) {
  require b > 0, d > 0
  claim multiple(count, ratio(a, b)).at_most(ratio(c, d)) == (count * (d * a) <= c * b)

  laws.ratio_times(count, 1, a, b)
  laws.ratio_order(count * a, b, c, d)
}

proof fn multiple_is_ratio(count: Int, step: Rational) {
  claim multiple(count, step) == ratio(count * step.top, step.bottom)

  laws.ratio_is(step, step.top, step.bottom)
  laws.ratio_times(count, 1, step.top, step.bottom)
}

// This applies itself.
pub proof fn multiples_are_in_order(j: Int, k: Int, step: Rational) {
  about multiple(j, step), multiple(k, step)
  claim if zero().below(step) { multiple(j, step).at_most(multiple(k, step)) == (j <= k) }

  multiple_is_ratio(j, step)
  laws.same_bottom(j * step.top, k * step.top, step.bottom)
}

pub proof fn multiples_add(j: Int, k: Int, step: Rational) {
  claim multiple(j, step).plus(multiple(k, step)) == multiple(j + k, step)

  multiple_is_ratio(j, step)
  laws.same_bottom(j * step.top, k * step.top, step.bottom)
}

pub proof fn no_steps_are_zero(step: Rational) {
  claim multiple(0, step) == zero()

  laws.times_zero_is_zero(step)
}

pub proof fn next_multiple(count: Int, step: Rational) {
  claim multiple(count + 1, step) == multiple(count, step).plus(step)
  claim multiple(count + 1, step).minus(multiple(count, step)) == step

  multiples_add(count, 1, step)
  multiple_is_ratio(1, step)
  laws.ratio_is(step, step.top, step.bottom)
  laws.step_is_undone(multiple(count, step), step)
}

pub proof fn multiple_has_its_count(count: Int, step: Rational) {
  require zero().below(step)
  claim steps_within(multiple(count, step), step) == count
  claim is_multiple(multiple(count, step), step)
}

proof fn quotient_is_within(amount: Fraction, step: Fraction, count: Int) {
  spec (a, b) = (step.numerator.value(), step.denominator.value())
  spec (c, d) = (amount.numerator.value(), amount.denominator.value())

  require zero().below(step.value()), count * (d * a) <= c * b < (count + 1) * (d * a)

  claim count == steps_within(amount.value(), step.value())

  multiple_compares(count, a, b, c, d)
  multiple_compares(count + 1, a, b, c, d)
}
