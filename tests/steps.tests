// Sources for the tests of steps, and a slow model that lists a curve's multiples.

import loadshare { Curve, Fraction, Piece, Point }

pub fn source(
  start: Fraction,
  end: Fraction,
  linear: Fraction = Fraction(0),
  quadratic: Fraction = Fraction(0),
) -> Curve {
  Curve([Piece { start, end, linear, quadratic }])
}

// Their ends aren't whole numbers.
pub fn uneven_pair() -> List<Curve> {
  [source("0.5", "3.5", linear: "1"), source("1.2", "4.8", linear: "2")]
}

pub fn battery_and_plant() -> List<Curve> {
  [source("-5.2", "5.2", linear: "4", quadratic: "0.5"), source("0", "10", linear: "1")]
}

pub fn engine() -> Curve {
  Curve([Piece { start: "10", end: "100", constant: "50", linear: "2", quadratic: "0.03" }])
}

pub fn grid() -> Curve {
  Curve.through([
    Point { amount: "0", cost: "0" },
    Point { amount: "40", cost: "120" },
    Point { amount: "80", cost: "360" },
  ])
}

// A sketch's corners are at halves, so some of these sizes meet them and some step across them.
pub table Step | size: Fraction {
  quarter      | "1/4"
  third        | "1/3"
  half         | "1/2"
  one          | "1"
  four_thirds  | "4/3"
  three        | "3"
}

// Returns a sketched curve's allowed multiples, in order. Its range lies between -3 and 11.
pub fn multiples_in(curve: Curve, step: Fraction) -> List<Fraction> {
  List
    .filled_by(57, index => step.mul(Fraction(index - 12)))
    .filter(amount => curve.range().has(amount))
}
