// The inputs on which test/work.sh and test/memory.sh count work and memory. Their lines run in
// this file, so it imports the fleets for them too. The tests check the answers for some of these
// inputs.

import loadshare { Curve, Fraction, Piece, Point, Pool }
import random
import ./fleet { charged, cut_to, exact, plain_fleet, with_overtime }

// Their marginal costs all overlap. They're made from floats, whose digits have few factors in
// common, so pooling them makes long numbers.
pub fn generators(count: Size) -> List<Curve> {
  var rng = random.new(1), curves = List<Curve>()
  for _ in 0..count {
    (start, end) = (exact(10.0 + 40.0 * rng.float()), exact(200.0 + 400.0 * rng.float()))
    (linear, quadratic) = (exact(7.0 + 2.0 * rng.float()), exact(0.001 + 0.009 * rng.float()))
    curves.push(Curve([Piece { start, end, linear, quadratic }]))
  }

  curves
}

// The same kind, with five-digit terms in place of floats.
pub fn rounded_generators(count: Size) -> List<Curve> {
  var rng = random.new(1), curves = List<Curve>()
  for _ in 0..count {
    start = Fraction(10_000 + rng.below(40_000), 1_000)
    end = Fraction(20_000 + rng.below(40_000), 100)
    linear = Fraction(70_000 + rng.below(20_000), 10_000)
    quadratic = Fraction(10_000 + rng.below(90_000), 10_000_000)
    curves.push(Curve([Piece { start, end, linear, quadratic }]))
  }

  curves
}

// In steps of 1, each loses most of a step at its end, and no two have the same price. So a split
// in steps is as far as it can be from the ordinary one.
fn ragged(count: Size) -> List<Curve> {
  List.filled_by(count, at => Curve([Piece { start: "0", end: "1.99", linear: Fraction(at) }]))
}

// Each has this many straight pieces.
fn staircases(count: Size, pieces: Size) -> List<Curve> {
  var curves = List<Curve>()
  for scale in 1..=count {
    points =
      List.filled_by(pieces + 1, x => Point { amount: Fraction(x), cost: Fraction(scale * x * x) })
    curves.push(Curve.through(points))
  }

  curves
}

// Each has five straight pieces, through float points of its own.
pub fn tariffs(count: Size) -> List<Curve> {
  var rng = random.new(1), curves = List<Curve>()
  for _ in 0..count {
    points = List.filled_by(6, step => {
      amount = 100.0 * F64(step) + 50.0 * rng.float()
      Point { amount: exact(amount), cost: exact(amount * amount / 7.0) }
    })

    curves.push(Curve.through(points))
  }

  curves
}

// A fraction just under 1. Each squaring doubles its digits.
fn long_fraction(squarings: Size) -> Fraction {
  var fraction = Fraction(13, 11)
  for _ in 0..squarings { fraction = fraction.mul(fraction) }
  fraction.div(fraction.add("1"))
}

// Two pieces that meet at 1, and whose formulas are as long as `term` is.
fn curve_with(term: Fraction) -> Curve {
  (linear, quadratic) = (term, term.mul(term))
  Curve([
    Piece { start: "0", end: "1", linear, quadratic },
    Piece { start: "1", end: "2", constant: "-1", linear: linear.add("1"), quadratic },
  ])
}

pub fn added_up(curves: [Curve]) -> Curve {
  var sum = curves[0]
  for curve in curves[1..] { sum = sum.add(curve) else panic("the curves overlap") }
  sum
}

// Pools the sources, and splits a total near the middle of their range, freely and in steps.
fn share_load(sources: List<Curve>) -> List<Fraction> {
  (pool, step) = (Pool(sources), Fraction(1))
  reach = pool.reach_in_steps(step)
  total = Fraction.read(reach.low.add(reach.high).div("2").to_fixed(0)) else panic("it's a number")
  [pool.split(total).cost, pool.split_in_steps(total, step).cost]
}
