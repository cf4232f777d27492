import ./tests/sketch { Sketch, Small, amounts_in }
import ./tests/sources { generator }

fn ramp(start: Fraction, end: Fraction) -> Piece { Piece { start, end, linear: "2" } }

fn refusal_of(pieces: [Piece]) -> Refusal? {
  _ = Curve(pieces) catch refusal { return refusal }
  none
}

test "a curve costs what its pieces say" {
  curve = generator(start: "0")
  expect curve.range() == Range { low: "0", high: "20" }
  expect curve.cost_at("0") == Fraction(5) and curve.cost_at("10") == Fraction(25)
  expect curve.cost_at("15") == Fraction(85, 2) and curve.cost_at("20") == Fraction(65)
}

test "the slope at a corner is the one before it" {
  curve = generator(start: "0")
  expect curve.slope_at("0") == Fraction(2) and curve.slope_at("10") == Fraction(2)
  expect curve.slope_at("15") == Fraction(4) and curve.slope_at("20") == Fraction(5)
}

test "an amount that's out of range has no cost or slope" {
  amount = each(Fraction(-1, 1000), Fraction(20_001, 1000))
  expect generator(start: "0").cost_at(amount) is none
    and generator(start: "0").slope_at(amount) is none
}

test "a slope that falls at a corner is refused there, however slightly it falls" {
  cheaper = Piece { start: "10", end: "20", constant: "1e-29", linear: Fraction(2).sub("1e-30") }
  expect refusal_of([ramp("0", "10"), cheaper]) == :slope_falls("10")
}

test "the slope before a corner is the one that a quadratic piece ends with" {
  square = Piece { start: "0", end: "2", quadratic: "1" }
  expect refusal_of([square, ramp("2", "3")]) == :slope_falls("2")
}

test "a piece that bends down is refused at its start" {
  bent = Piece { start: "1", end: "2", constant: "-7", linear: "10", quadratic: "-1" }
  expect refusal_of([ramp("0", "1"), bent]) == :slope_falls("1")
  expect refusal_of([bent]) == :slope_falls("1")
}

test "pieces have to join" {
  expect Curve([]) fails :empty
  expect refusal_of([ramp("0", "5"), ramp(Fraction(each(4, 6)), "9")]) == :gap_or_overlap("5")
  expect refusal_of([ramp("5", "9"), ramp("0", "5")]) == :gap_or_overlap("9")

  shifted = Piece { ..ramp("5", "9"), constant: Fraction(each(-1, 1)) }
  expect refusal_of([ramp("0", "5"), shifted]) == :cost_jumps("5")
}

test "a piece has to end after it starts" {
  expect refusal_of([ramp("5", "4")]) == :out_of_order("5")
  expect refusal_of([ramp("0", "5"), ramp("5", "5")]) == :out_of_order("5")
}

test "the first of several faults is the one that's reported" {
  bent = Piece { start: "0", end: "1", quadratic: "-1" }
  expect refusal_of([bent, ramp("7", "3")]) == :slope_falls("0")
}

test "a piece with several faults is refused for its join, then its order, then its bend" {
  first = ramp("0", "5")
  expect refusal_of([first, Piece { start: "6", end: "9", linear: "1" }]) == :gap_or_overlap("5")
  expect refusal_of([first, Piece { start: "5", end: "9", linear: "1" }]) == :cost_jumps("5")
  expect refusal_of([first, Piece { start: "5", end: "4", constant: "5", linear: "1" }])
    == :slope_falls("5")
  expect refusal_of([Piece { start: "5", end: "4", quadratic: "-1" }]) == :out_of_order("5")
}

test "curves with the same costs are equal, however they were described" {
  expect Curve([ramp("0", "1"), ramp("1", "4"), ramp("4", "9")]) == Curve([ramp("0", "9")])
  expect Curve([Piece { ..ramp("3", "3"), quadratic: "-1" }]) == Curve.fixed("3", "-3")
}

test "cutting its pieces in two doesn't change a curve" (sketch: Sketch) {
  if sketch.stretches.is_empty() { return }

  var halves = List<Piece>()
  for piece in sketch.pieces() {
    middle = piece.start.add(piece.end).div("2")
    halves.extend([Piece { ..piece, end: middle }, Piece { ..piece, start: middle }])
  }

  expect Curve(halves) == sketch.curve()
}

test "a refusal says where the curve went wrong" {
  expect "{Refusal.slope_falls("12.5")}" == "the slope falls at 12.5"
  expect "{Refusal.cost_jumps("1/3")}" == "the cost jumps at 1/3"
  expect "{Refusal.out_of_order("2")}" == "the amounts don't rise after 2"
  expect "{Refusal.gap_or_overlap("2")}" == "a piece ends at 2, but the next doesn't start there"
  expect "{Refusal.empty}" == "a curve needs at least one piece or point"
}

fn points(pairs: [(Int, Int)]) -> List<Point> {
  pairs.map(((amount, cost)) => Point { amount: Fraction(amount), cost: Fraction(cost) })
}

test "points are joined by straight pieces" {
  curve = Curve.through(points([(1, 5), (2, 7), (4, 11), (7, 21)]))
  expect curve.pieces == [
    Piece { start: "1", end: "4", constant: "3", linear: "2" },
    Piece { start: "4", end: "7", constant: "-7/3", linear: "10/3" },
  ]

  expect Curve.through(points([(3, 8)])) == Curve.fixed("3", "8")
}

test "points are refused at their first fault" {
  (pairs, expected) = each(
    (List<(Int, Int)>(), Refusal.empty),
    ([(0, 0), (2, 6), (3, 8)], :slope_falls("2")),
    ([(0, 0), (0, 0)], :out_of_order("0")),
    ([(0, 0), (2, 6), (1, 8)], :out_of_order("2")),
    ([(0, 0), (2, 6), (3, 8), (1, 9)], :slope_falls("2")),
  )

  expect Curve.through(points(pairs)) fails refusal and refusal == expected
}

test "a flat tariff is refused if its costs are float products, but not if they're exact" {
  rounded = List.filled_by(11, at => Point {
    amount: Fraction(10 * at),
    cost: Fraction.from_float(0.01 * F64(10 * at)) else panic("it's finite"),
  })

  expect Curve.through(rounded) fails refusal and refusal == :slope_falls("70")

  rate = Fraction.from_float(0.01) else panic("it's finite")
  exact = rounded.map(point => Point { ..point, cost: rate.mul(point.amount) })
  offers = [Offer { price: rate, amount: "0" }, Offer { price: rate, amount: "100" }]
  expect exact.map(point => point.cost) == List.filled_by(11, at => Fraction(at, 10))
  expect Curve.through(exact) == Curve.of_supply(offers, start_cost: "0")
}

// The points are few and close together, so amounts often repeat and three are often in line.
test "any points are joined, or refused where they first go wrong" (steps: List<(Small, Small)>) {
  var pairs: List<(Int, Int)> = [(0, 0)], expected: Refusal? = none
  for index, (run, rise) in steps {
    (amount, cost) = pairs[index]
    pairs.push((amount + run + 2, cost + rise))
    if expected is not none { continue }

    if run + 2 <= 0 {
      expected = :out_of_order(Fraction(amount))
    } else if index > 0 and rise * (steps[index - 1].0 + 2) < steps[index - 1].1 * (run + 2) {
      expected = :slope_falls(Fraction(amount))
    }
  }

  if expected is some(fault) {
    expect Curve.through(points(pairs)) fails refusal and refusal == fault
  } else {
    curve = Curve.through(points(pairs))
    for point in points(pairs) { expect curve.cost_at(point.amount) == point.cost }
  }
}

test "any convex curve is accepted, and costs the area under its slope" (sketch: Sketch) {
  curve = Curve(sketch.pieces())
  for amount in amounts_in(curve) { expect curve.cost_at(amount) == sketch.cost_at(amount) }
}

test "a drop in slope is refused at whichever corner it's at" (sketch: Sketch) {
  pieces = sketch.pieces()
  for corner in 1..pieces.size {
    amount = pieces[corner].start
    step = pieces[corner].slope_at(amount).sub(pieces[corner - 1].slope_at(amount))
    tilt = step.add("1e-20")
    var tilted = copy pieces
    for edit piece in tilted[corner..] {
      piece.linear = piece.linear.sub(tilt)
      piece.constant = piece.constant.add(tilt.mul(amount))
    }

    expect refusal_of(tilted) == :slope_falls(amount)
  }
}

test "two curves are joined end to end, unless the slope falls where they meet" {
  first = Curve([ramp("0", "10")])
  steeper = Piece { start: "10", end: "20", constant: "-10", linear: "3" }
  expect first.join(Curve([steeper])) == Curve([ramp("0", "10"), steeper])
  expect first.join(Curve([ramp("10", "20")])) == Curve([ramp("0", "20")])

  flatter = Piece { start: "10", end: "20", constant: "10", linear: "1" }
  expect first.join(Curve([flatter])) fails refusal and refusal == :slope_falls("10")
}

test "joining a curve to one of its own ends changes nothing" (sketch: Sketch) {
  curve = sketch.curve()
  (low, high) = (curve.range().low, curve.range().high)
  expect Curve.fixed(low, sketch.cost_at(low)).join(curve) == curve
  expect curve.join(Curve.fixed(high, sketch.cost_at(high))) == curve
}
