// Large fleets of different straight sources, made from floats. Each slope is a cost divided by a
// width, so the cost of part of a source has a denominator that no other source shares.

import loadshare { Curve, Fraction, Piece, Point }

pub fn exact(number: F64) -> Fraction { Fraction.from_float(number) else panic("it's finite") }

pub fn plain_fleet(count: Size) -> List<Curve> {
  var curves = List<Curve>()
  for k in 1..=count {
    width = 10.0 + 90.0 * scattered(k, 2.0)
    end = Point { amount: exact(width), cost: exact(width * (1.0 + 8.0 * scattered(k, 3.0))) }
    curves.push(Curve.through([Point { amount: "0", cost: "0" }, end]))
  }

  curves
}

// The fractional part of k times a square root.
fn scattered(k: Int, square: F64) -> F64 {
  product = F64(k) * square.sqrt()
  product - product.floor()
}

pub fn charged(curves: [Curve], rate: Fraction, start: Fraction, end: Fraction) -> List<Curve> {
  curves.map(curve => curve.with_charge(rate, start, end))
}

pub fn with_overtime(curves: [Curve]) -> List<Curve> { charged(curves, "2", "5", "1000") }

// Cuts each range short, by adding a curve that costs nothing.
pub fn cut_to(curves: [Curve], start: Fraction, end: Fraction) -> List<Curve> {
  limit = Curve([Piece { start, end }])
  curves.map(curve => curve.add(limit) else panic("the ranges overlap"))
}
