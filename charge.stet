// Charges on a band of units, such as a tax, overtime or a subsidy.

part of curve

type Charge { rate: Fraction, start: Fraction, end: Fraction }

// Returns this curve with `rate` added to the cost of each unit from `start` to `end`. An amount's
// units are those between 0 and it, and count as negative below 0.
//
// The slope drops where a positive rate ends, or where a negative one starts. Inside the range,
// that's refused, unless the curve has a corner there that makes up for it.
pub fn Curve.with_charge(self, rate: Fraction, start: Fraction, end: Fraction) -> Curve
    fails Refusal {
  if end.is_less_than(start) { fail :out_of_order(start) }

  charge = Charge { rate, start, end }
  range = @range()
  (first, last) = (range.nearest(start), range.nearest(end))
  below = @plus_line(charge.line(range.low, first, slope: Fraction(0)))
  within = @plus_line(charge.line(first, last, slope: rate))
  above = @plus_line(charge.line(last, range.high, slope: Fraction(0)))
  below.join(within).join(above)
}

fn Range.nearest(self, amount: Fraction) -> Fraction { amount.max(@low).min(@high) }

fn Charge.on(self, amount: Fraction) -> Fraction {
  band = Range { low: @start, high: @end }
  @rate.mul(band.nearest(amount).sub(band.nearest(Fraction(0))))
}

// Returns the charge over a stretch that doesn't cross an edge of the band.
fn Charge.line(self, start: Fraction, end: Fraction, slope: Fraction) -> Piece {
  Piece { start, end, constant: @on(start).sub(slope.mul(start)), linear: slope }
}

// Returns the part of the curve that a straight piece covers, with that piece's cost added.
fn Curve.plus_line(self, line: Piece) -> Curve {
  @add(Curve([line])) else panic("the line lies within the range")
}
