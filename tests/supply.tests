import loadshare { Curve, Fraction, Offer, Piece, Range, Refusal }
import ./sketch { Rise, Sketch, amounts_in }
import ./sources { generator }

fn offers(pairs: [(Int, Int)]) -> List<Offer> {
  pairs.map(((price, amount)) => Offer { price: Fraction(price), amount: Fraction(amount) })
}

test "the amount supplied rises with the price" {
  curve = generator(start: "4")
  expect curve.supply_at("-100") == Range { low: "4", high: "4" }
  expect curve.supply_at("2") == Range { low: "4", high: "10" }
  expect curve.supply_at("2.5") == Range { low: "10", high: "10" }
  expect curve.supply_at("3") == Range { low: "10", high: "10" }
  expect curve.supply_at("10/3") == Range { low: "35/3", high: "35/3" }
  expect curve.supply_at("5") == Range { low: "20", high: "20" }
  expect curve.supply_at("100") == Range { low: "20", high: "20" }
}

test "an amount is supplied exactly if no other earns more" (sketch: Sketch) {
  curve = sketch.curve()
  for halves in -7..=20 {
    price = Fraction(halves, 2)
    supplied = curve.supply_at(price)
    expect curve.range().has(supplied.low) and curve.range().has(supplied.high)

    best = profit(sketch, supplied.low, price)
    for amount in amounts_in(curve) + [supplied.low, supplied.high] {
      expect profit(sketch, amount, price).compare(best)
        == if supplied.has(amount) { 0 } else { -1 }
    }
  }
}

fn profit(sketch: Sketch, amount: Fraction, price: Fraction) -> Fraction {
  price.mul(amount).sub(sketch.cost_at(amount))
}

test "a supply curve lists its corners" {
  expect generator(start: "4").supply() == offers([(2, 4), (2, 10), (3, 10), (5, 20)])
  expect Curve.fixed("7", "1").supply() == offers([(0, 7)])
}

test "turning a curve around and back gives the same curve" (sketch: Sketch) {
  curve = sketch.curve()
  expect Curve.of_supply(curve.supply(), Fraction(sketch.start_cost)) == curve
}

test "offers that add nothing don't change the curve" {
  padded = offers([(1, 4), (2, 4), (2, 6), (2, 6), (2, 10), (3, 10), (4, 15), (5, 20), (9, 20)])
  expect Curve.of_supply(padded, "13") == generator(start: "4")
}

test "offers are refused at their first fault" {
  (pairs, expected) = each(
    (List<(Int, Int)>(), Refusal.empty),
    ([(2, 0), (3, 5), (2, 9)], :slope_falls("5")),
    ([(2, 0), (3, 5), (2, 5), (4, 5), (4, 9)], :slope_falls("5")),
    ([(2, 0), (3, 5), (4, 4)], :out_of_order("5")),
    ([(2, 0), (3, 5), (2, 4)], :out_of_order("5")),
  )

  expect Curve.of_supply(offers(pairs), "0") fails refusal and refusal == expected
}

test "each offer's amount is supplied at its price" (steps: List<(Rise, Rise)>) {
  var pairs: List<(Int, Int)> = [(-2, -3)]
  for index, (climb, growth) in steps {
    pairs.push((pairs[index].0 + climb, pairs[index].1 + growth))
  }

  curve = Curve.of_supply(offers(pairs), "7")
  expect curve.cost_at("-3") == Fraction(7)
  for offer in offers(pairs) { expect curve.supply_at(offer.price).has(offer.amount) }
}
