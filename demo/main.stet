// Three power plants share a town's load. Amounts are in megawatts, and costs in dollars an hour.

import loadshare { Curve, Fraction, Offer, Piece, Point, Pool }

fn hydro() -> Curve {
  Curve.through([
    Point { amount: "0", cost: "0" },
    Point { amount: "60", cost: "300" },
    Point { amount: "80", cost: "800" },
  ])
}

fn coal() -> Curve {
  fuel =
    Curve([Piece { start: "40", end: "200", constant: "300", linear: "12", quadratic: "0.04" }])
  carbon_tax = Curve([Piece { start: "0", end: "1000", linear: "3" }])
  fuel.add(carbon_tax) else panic("the tax covers the plant's range")
}

fn gas() -> Curve {
  offers = [Offer { price: "22", amount: "0" }, Offer { price: "40", amount: "150" }]
  Curve.of_supply(offers, start_cost: "100")
}

fn print_row(cells: [Text]) { Console.print(cells.map(cell => cell.pad_start(9)).join("")) }

fn main() {
  pool = Pool([hydro(), coal(), gas()])

  Console.print("The cheapest way to meet each load:")
  print_row(["load", "hydro", "coal", "gas", "cost", "price"])
  for load in [70, 150, 230, 300, 430, 500] {
    split = pool.split(Fraction(load)) catch problem {
      Console.print("Refused: {problem}")
      continue
    }

    print_row(([Fraction(load)] + split.shares + [split.cost, split.price]).map(n => n.to_fixed(2)))
  }

  Console.print("\nWhat the plants supply together as the price rises:")
  print_row(["price", "amount"])
  for offer in pool.curve().supply() {
    print_row([offer.price.to_fixed(2), offer.amount.to_fixed(2)])
  }

  Console.print("\nA plant that offers a bulk discount:")
  _ = Curve.through([
    Point { amount: "0", cost: "0" },
    Point { amount: "50", cost: "1000" },
    Point { amount: "100", cost: "1500" },
  ]) catch refusal {
    Console.print("Refused: {refusal}")
  }
}
