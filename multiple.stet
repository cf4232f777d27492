// Turns an amount into a count of steps from 0, and back. A count has no limit, since a step may be
// any size.

import big { Integer }
import ./fraction { Fraction }

// Returns the amount that this many steps come to.
pub fn amount_of(count: Integer, step: Fraction) -> Fraction {
  Fraction.of_integers(count.mul(step.numerator), step.denominator)
}

// Returns the count of the highest multiple that's at most this amount.
pub fn count_down(amount: Fraction, step: Fraction) -> Integer {
  // Dividing the fractions would first look for common factors, which makes no difference here.
  top = amount.numerator.mul(step.denominator)
  bottom = amount.denominator.mul(step.numerator)
  (top.div_rem_floor(bottom) else panic("a step isn't 0")).quotient
}

// Returns the count of the lowest multiple that's at least this amount.
pub fn count_up(amount: Fraction, step: Fraction) -> Integer {
  count = count_down(amount, step)
  if amount_of(count, step).is_less_than(amount) { count.add_int(1) } else { count }
}
