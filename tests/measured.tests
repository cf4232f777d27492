// Curves made from floats. Each has 17 digits that share no factor with the others', so pooling or
// adding them makes long numbers. test/work.sh counts the work that this takes.

import loadshare { Curve, Fraction, Piece, Point, Pool }
import random

fn exact(number: F64) -> Fraction { Fraction.from_float(number) else panic("it's finite") }

// Their marginal costs all overlap.
fn generators(count: Size) -> List<Curve> {
  var rng = random.new(1), curves = List<Curve>()
  for _ in 0..count {
    (start, end) = (exact(10.0 + 40.0 * rng.float()), exact(200.0 + 400.0 * rng.float()))
    (linear, quadratic) = (exact(7.0 + 2.0 * rng.float()), exact(0.001 + 0.009 * rng.float()))
    curves.push(Curve([Piece { start, end, linear, quadratic }]))
  }

  curves
}

// Each has five straight pieces, with corners of its own.
fn tariffs(count: Size) -> List<Curve> {
  var rng = random.new(1), curves = List<Curve>()
  for _ in 0..count {
    points = List.filled_by(6, step => {
      amount = 100.0 * F64(step) + 50.0 * rng.float()
      Point { amount: exact(amount), cost: exact(amount * amount / 7.0) }
    })

    curves.push(Curve.through(points))
  }

  curves
}

// A fraction just under 1. Each squaring doubles its digits.
fn long_fraction(squarings: Size) -> Fraction {
  var fraction = Fraction(13, 11)
  for _ in 0..squarings { fraction = fraction.mul(fraction) }
  fraction.div(fraction.add("1"))
}

// Two pieces that meet at 1, and whose formulas are as long as `term` is.
fn curve_with(term: Fraction) -> Curve {
  (linear, quadratic) = (term, term.mul(term))
  Curve([
    Piece { start: "0", end: "1", linear, quadratic },
    Piece { start: "1", end: "2", constant: "-1", linear: linear.add("1"), quadratic },
  ])
}

fn added_up(curves: [Curve]) -> Curve {
  var sum = curves[0]
  for curve in curves[1..] { sum = sum.add(curve) else panic("the curves overlap") }
  sum
}

fn cost_of(curve: Curve, amount: Fraction) -> Fraction {
  curve.cost_at(amount) else panic("{amount} is in range")
}

test "measured curves add up exactly" {
  (curves, amount) = (tariffs(20), Fraction(each(50, 222, 500)))
  expect added_up(curves).cost_at(amount)
    == Fraction.sum(curves.map(curve => cost_of(curve, amount)))
}

test "measured sources are split exactly" {
  (pool, total) = (Pool(generators(20)), Fraction(each(1000, 3000, 6000)))
  split = pool.split(total)
  costs = List.filled_by(20, index => cost_of(pool.sources[index], split.shares[index]))
  expect Fraction.sum(split.shares) == total and Fraction.sum(costs) == split.cost
}
