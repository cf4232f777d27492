// Charges on a band of units, such as a tax, overtime or a subsidy.

part of curve

type Charge { rate: Fraction, start: Fraction, end: Fraction }

// Returns this curve with `rate` added to the cost of each unit from `start` to `end`. An amount's
// units are those between 0 and it, and count as negative below 0.
//
// The slope drops where a positive rate ends, or where a negative one starts. Inside the range,
// that's refused, unless the curve has a corner there that makes up for it.
pub fn Curve.with_charge(self, rate: Fraction, start: Fraction, end: Fraction) -> Curve
    fails Refusal {
  spec asked = Charge { rate, start, end }

  claim never panics except ["deep recursion"]
  claim terminates
  claim if succeeds {
    asked.is_in_order()
      and result.low() == @low()
      and result.high() == @high()
      and result.includes(asked, self)
  }

  claim if fails refusal {
    if asked.is_in_order() {
      refusal is :slope_falls(at)
        and (at.value() == start.value() or at.value() == end.value())
        and @cannot_take(asked, at.value())
    } else {
      refusal == :out_of_order(start)
    }
  }

  claim if succeeds { result.is_within_rate_of(self, rate.value()) } by {
    if succeeds { charge_is_within_rate(result, self, asked) }
  }

  if end.is_less_than(start) { fail :out_of_order(start) }

  charge = Charge { rate, start, end }
  range = @range()
  proof width_of_range(self)
  (first, last) = (range.nearest(start), range.nearest(end))
  below = @charged_between(charge, range.low, first, slope: Fraction(0))
  within = @charged_between(charge, first, last, slope: rate)
  above = @charged_between(charge, last, range.high, slope: Fraction(0))

  proof charged_parts_join(below, within, self, charge)
  up_to_last = below.join(within)
  proof charged_parts_join(up_to_last, above, self, charge)
  up_to_last.join(above)
}

pub proof fn Curve.empty_charge_changes_nothing(
  self,
  rate: Fraction,
  start: Fraction,
  end: Fraction,
) {
  require start.value().at_most(end.value()), rate.value() == zero() or start.value() == end.value()
  claim @with_charge(rate, start, end) == self by {
    empty_charge_is_free(self, Charge { rate, start, end })
    @equals_by_costs(@with_charge(rate, start, end))
  }
}

// Returns the charged curve over a stretch of its range where the charge has just this slope.
fn Curve.charged_between(
  self,
  charge: Charge,
  start: Fraction,
  end: Fraction,
  slope: Fraction,
) -> Curve {
  proved require @low().at_most(start.value()) and end.value().at_most(@high())
  proved require charge.is_straight(start.value(), end.value(), slope.value())
  claim succeeds and result.low() == start.value() and result.high() == end.value()
  claim succeeds and result.includes(charge, self)

  line = Piece { start, end, constant: charge.on(start).sub(slope.mul(start)), linear: slope }
  proof line_follows_charge(line, charge)
  extra = Curve([line])
  sum = @add(extra) else panic("the stretch lies within the range")
  proof adding_the_line_charges(sum, self, extra, charge)
  sum
}

fn Charge.on(self, amount: Fraction) -> Fraction {
  proved require @is_in_order()
  claim result.value() == @cost(amount.value())

  band = Range { low: @start, high: @end }
  proof units_run_between_nearest(self, amount.value())
  @rate.mul(band.nearest(amount).sub(band.nearest(Fraction(0))))
}

fn Range.nearest(self, amount: Fraction) -> Fraction {
  claim result.value() == amount.value().max(@low.value()).min(@high.value())

  amount.max(@low).min(@high)
}
