import loadshare { Fraction, Range }
import ./sketch { Sketch, Step, multiples_in }
import ./sources { engine, grid }

test "a quadratic source supplies two multiples only at the price of the step between them" {
  expect engine().supply_in_steps("5.9", step: "10") == Range { low: "60", high: "70" }
  expect engine().supply_in_steps("6", step: "10") == Range { low: "70", high: "70" }
}

test "a supply stays among the allowed multiples" {
  expect engine().supply_in_steps("100", step: "30") == Range { low: "90", high: "90" }
  expect engine().supply_in_steps("-100", step: "30") == Range { low: "30", high: "30" }
}

test "a step across a corner has a price of its own" {
  expect grid().supply_in_steps("3", step: "25") == Range { low: "0", high: "25" }
  expect grid().supply_in_steps("4.2", step: "25") == Range { low: "25", high: "50" }
  expect grid().supply_in_steps("6", step: "25") == Range { low: "50", high: "75" }
}

test "a curve that holds no multiple supplies nothing" {
  expect engine().supply_in_steps("6", step: "200") fails refusal
    and refusal == :no_multiple
    and "{refusal}" == "the curve's range holds no multiple of the step size"
}

test "a supply's step size has to be above 0" {
  step = Fraction(each(0, -1, -200))
  expect engine().supply_in_steps("6", step) fails refusal
    and refusal == :step_not_positive(step)
    and "{refusal}" == "a step size has to be above 0, but it's {step}"
}

test "the multiples supplied are those that earn the most" (sketch: Sketch, step: Step) {
  curve = sketch.curve()
  amounts = multiples_in(curve, step.size)
  if amounts.is_empty() {
    expect curve.supply_in_steps("1", step.size) fails :no_multiple
    return
  }

  // Each step's own price makes a tie.
  var prices: List<Fraction> = ["-9", "0", "0.5", "1", "2.25", "99"]
  for index in 1..amounts.size {
    rise = sketch.cost_at(amounts[index]).sub(sketch.cost_at(amounts[index - 1]))
    prices.push(rise.div(step.size))
  }

  for price in prices {
    profits = amounts.map(amount => price.mul(amount).sub(sketch.cost_at(amount)))
    var most = profits[0]
    for profit in profits { most = most.max(profit) }

    low = profits.find(most) else panic("it's one of them")
    high = profits.find_last_where(profit => profit == most) else panic("it's one of them")
    expect curve.supply_in_steps(price, step.size)
      == Range { low: amounts[low], high: amounts[high] }
  }
}
