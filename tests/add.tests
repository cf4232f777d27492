import loadshare { Curve, Fraction, Piece }
import ./checks { cost_of }
import ./sketch { Sketch, amounts_in }
import ./workloads { added_up, tariffs }

test "a sum has the corners of both curves, over the amounts that both allow" {
  fuel = Curve([
    Piece { start: "0", end: "10", linear: "2" },
    Piece { start: "10", end: "20", constant: "-10", linear: "3" },
  ])

  wear = Curve([Piece { start: "5", end: "30", constant: "1", quadratic: "0.5" }])
  expect fuel.add(wear) == Curve([
    Piece { start: "5", end: "10", constant: "1", linear: "2", quadratic: "0.5" },
    Piece { start: "10", end: "20", constant: "-9", linear: "3", quadratic: "0.5" },
  ])
}

test "curves that only touch add up to one amount, and those that don't to nothing" {
  small = Curve([Piece { start: "0", end: "5", linear: "2" }])
  expect small.add(Curve([Piece { start: "5", end: "9", linear: "1" }])) == Curve.fixed("5", "15")
  expect small.add(Curve.fixed("3", "1")) == Curve.fixed("3", "7")
  expect small.add(Curve([Piece { start: "5.001", end: "9" }])) is none
}

test "a sum costs what the two curves cost together" (left: Sketch, right: Sketch) {
  sum = left.curve().add(right.curve())
  expect sum == right.curve().add(left.curve())

  amounts = amounts_in(left.curve()) + amounts_in(right.curve()) + (sum.map(amounts_in) else [])
  for amount in amounts {
    if left.curve().range().has(amount) and right.curve().range().has(amount) {
      expect sum?.cost_at(amount) == left.cost_at(amount).add(right.cost_at(amount))
    } else {
      expect sum?.cost_at(amount) is none
    }
  }
}

test "measured curves add up exactly" {
  (curves, amount) = (tariffs(20), Fraction(each(50, 222, 500)))
  expect added_up(curves).cost_at(amount)
    == Fraction.sum(curves.map(curve => cost_of(curve, amount)))
}
