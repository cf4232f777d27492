// Small sources, written by hand, that several files of tests share.

import loadshare { Curve, Fraction, Piece, Point }

pub fn source(
  start: Fraction,
  end: Fraction,
  linear: Fraction = Fraction(0),
  quadratic: Fraction = Fraction(0),
) -> Curve {
  Curve([Piece { start, end, linear, quadratic }])
}

// Their ends aren't whole numbers.
pub fn uneven_pair() -> List<Curve> {
  [source("0.5", "3.5", linear: "1"), source("1.2", "4.8", linear: "2")]
}

pub fn battery_and_plant() -> List<Curve> {
  [source("-5.2", "5.2", linear: "4", quadratic: "0.5"), source("0", "10", linear: "1")]
}

pub fn engine() -> Curve {
  Curve([Piece { start: "10", end: "100", constant: "50", linear: "2", quadratic: "0.03" }])
}

pub fn grid() -> Curve {
  Curve.through([
    Point { amount: "0", cost: "0" },
    Point { amount: "40", cost: "120" },
    Point { amount: "80", cost: "360" },
  ])
}

// It costs 2 a unit from `start` up to 10, and then its slope steps up to 3 and climbs to 5.
pub fn generator(start: Fraction) -> Curve {
  Curve([
    Piece { start, end: "10", constant: "5", linear: "2" },
    Piece { start: "10", end: "20", constant: "5", linear: "1", quadratic: "0.1" },
  ])
}
