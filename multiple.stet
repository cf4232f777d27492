// Turns an amount into a count of steps from 0, and back. A count has no limit, since a step may be
// any size.

part proofs/multiple

import big { Integer }
import ./fraction { Fraction }
import ./rational as laws { Rational, ratio, zero }

// Returns the amount that this many steps come to.
pub fn amount_of(count: Integer, step: Fraction) -> Fraction {
  claim result.value() == multiple(count.value(), step.value())

  proof laws.ratio_times(count.value(), 1, step.numerator.value(), step.denominator.value())
  Fraction.of_integers(count.mul(step.numerator), step.denominator)
}

// Returns the count of the highest multiple that's at most this amount.
pub fn count_down(amount: Fraction, step: Fraction) -> Integer {
  proved require zero().below(step.value())
  claim result.value() == steps_within(amount.value(), step.value())

  // Dividing the fractions would first look for common factors, which makes no difference here.
  top = amount.numerator.mul(step.denominator)
  bottom = amount.denominator.mul(step.numerator)
  proof laws.ratio_order(step.numerator.value(), step.denominator.value(), 0, 1)
  count = (top.div_rem_floor(bottom) else panic("a step isn't 0")).quotient
  proof quotient_is_within(amount, step, count.value())
  count
}

// Returns the count of the lowest multiple that's at least this amount.
pub fn count_up(amount: Fraction, step: Fraction) -> Integer {
  proved require zero().below(step.value())
  claim result.value() == steps_to_cover(amount.value(), step.value())

  count = count_down(amount, step)
  if amount_of(count, step).is_less_than(amount) { count.add_int(1) } else { count }
}

// Claims are written in terms of these definitions, which are never compiled.

pub spec fn multiple(count: Int, step: Rational) -> Rational {
  opaque
  ratio(count, 1).times(step)
}

pub spec fn is_multiple(x: Rational, step: Rational) -> Bool {
  x == multiple(steps_within(x, step), step)
}

pub spec fn steps_within(x: Rational, step: Rational) -> Int {
  opaque

  claim if zero().below(step) {
    multiple(result, step).at_most(x) and x.below(multiple(result + 1, step))
  }

  proof laws.ratio_is(x, x.top, x.bottom)
  proof laws.ratio_is(step, step.top, step.bottom)
  proof laws.ratio_order(step.top, step.bottom, 0, 1)

  if step.top <= 0 { return 0 }

  count = (x.top * step.bottom).floor_div(x.bottom * step.top)
  proof multiple_compares(count, step.top, step.bottom, x.top, x.bottom)
  proof multiple_compares(count + 1, step.top, step.bottom, x.top, x.bottom)
  count
}

pub spec fn steps_to_cover(x: Rational, step: Rational) -> Int {
  opaque

  claim if zero().below(step) {
    multiple(result - 1, step).below(x) and x.at_most(multiple(result, step))
  }

  steps_within(x, step) + if is_multiple(x, step) { 0 } else { 1 }
}
