// Why adding three straight lines adds a charge.

part of curve

spec fn Charge.nearest(self, x: Rational) -> Rational { x.max(@start.value()).min(@end.value()) }

proof fn units_run_between_nearest(charge: Charge, x: Rational) {
  require charge.is_in_order()
  claim charge.units(x).equals(charge.nearest(x).minus(charge.nearest(zero())))

  laws.as_integers([charge.start.value(), charge.end.value(), x], [], [])
}

// The stretch is a single amount, or lies on one side of each edge of the band, and has this slope.
spec fn Charge.is_straight(self, low: Rational, high: Rational, slope: Rational) -> Bool {
  is_outside = high.at_most(@start.value()) or @end.value().at_most(low)
  is_inside = @start.value().at_most(low) and high.at_most(@end.value())
  @is_in_order()
    and low.at_most(high)
    and (low == high or (is_outside and slope == zero()) or (is_inside and slope == @rate.value()))
}

proof fn charge_rises_by(charge: Charge, low: Rational, x: Rational, slope: Rational) {
  require charge.is_straight(low, x, slope)
  claim charge.cost(x).equals(charge.cost(low).plus(slope.times(x.minus(low))))

  (rate, first, units) = (charge.rate.value(), charge.units(low), charge.units(x))
  units_run_between_nearest(charge, low)
  units_run_between_nearest(charge, x)
  if charge.nearest(low) == charge.nearest(x) {
    prove slope.times(x.minus(low)).equals(zero()) by { laws.as_integers([low, x, slope], [], []) }
    laws.adding_zero_changes_nothing(charge.cost(low))
  } else {
    prove units.equals(first.plus(x.minus(low))) by {
      laws.as_integers([low, x, charge.nearest(zero())], [], [])
    }

    laws.products_distribute(rate, first, x.minus(low))
  }
}

proof fn line_follows_charge(line: Piece, charge: Charge) {
  spec (low, slope) = (line.start.value(), line.linear.value())

  require charge.is_straight(low, line.end.value(), slope), line.quadratic.value() == zero()
  require line.constant.value() == charge.cost(low).minus(slope.times(low))

  claim every x: Rational {
    if line.covers(x) { line.cost(x) == charge.cost(x) }
  } by {
    charge_rises_by(charge, low, x, slope)
    prove line.cost(x).equals(charge.cost(low).plus(slope.times(x.minus(low)))) by {
      laws.as_integers([low, x], [slope], [charge.cost(low)])
    }
  }
}

proof fn adding_the_line_charges(sum: Curve, plain: Curve, extra: Curve, charge: Charge) {
  require plain.low().at_most(extra.low()), extra.high().at_most(plain.high())
  require every x: Rational { adds_up_at(sum, plain, extra, x) }
  require every x: Rational {
    if extra.allows(x) { extra.cost(x) == charge.cost(x) }
  }

  claim sum.low() == extra.low() and sum.high() == extra.high()
  claim sum.includes(charge, plain)

  width_of_range(sum)
  prove adds_up_at(sum, plain, extra, sum.low()) and adds_up_at(sum, plain, extra, sum.high())
  prove adds_up_at(sum, plain, extra, extra.low()) and adds_up_at(sum, plain, extra, extra.high())
}

proof fn charged_parts_join(left: Curve, right: Curve, plain: Curve, charge: Charge) {
  require left.includes(charge, plain), right.includes(charge, plain), left.high() == right.low()
  require plain.low().at_most(left.low()), right.high().at_most(plain.high())

  claim left.cost(left.high()) == right.cost(left.high())
  claim every other: Curve {
    if other.is_join_of(left, right) { other.includes(charge, plain) }
  }

  claim every other: Curve {
    if other.includes(charge, plain) { other.matches(left) and other.matches(right) }
  }

  width_of_range(left)
  width_of_range(right)
}

proof fn charge_is_on_units_taken(charge: Charge, x: Rational) {
  require charge.is_in_order()
  claim is_between_zero_and(charge.cost(x), charge.rate.value().times(x))

  prove is_between_zero_and(charge.units(x), x) by {
    laws.as_integers([charge.start.value(), charge.end.value(), x], [], [])
  }

  laws.as_integers([charge.rate.value(), charge.units(x), x], [], [])
}

proof fn charge_is_within_rate(charged: Curve, plain: Curve, charge: Charge) {
  require charge.is_in_order(), charged.includes(charge, plain)
  require charged.low() == plain.low(), charged.high() == plain.high()
  claim charged.is_within_rate_of(plain, charge.rate.value())

  prove every x: Rational {
    if charged.allows(x) {
      is_between_zero_and(charged.cost(x).minus(plain.cost(x)), charge.rate.value().times(x))
    }
  } by {
    charge_is_on_units_taken(charge, x)
    laws.step_is_undone(plain.cost(x), charge.cost(x))
  }
}

proof fn empty_charge_is_free(curve: Curve, charge: Charge) {
  require charge.rate.value() == zero() or charge.start.value() == charge.end.value()
  claim every x: Rational { curve.cost(x).plus(charge.cost(x)) == curve.cost(x) } by {
    laws.minus_itself_is_zero(zero())
    laws.times_zero_is_zero(charge.rate.value())
    laws.times_zero_is_zero(charge.units(x))
    laws.adding_zero_changes_nothing(curve.cost(x))
  }
}
