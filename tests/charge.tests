import loadshare { Curve, Fraction, Piece, Pool, Range, Split, StepSplit }
import ./checks { cost_of }
import ./sources { engine, grid, source }

fn only(amount: Fraction) -> Range { Range { low: amount, high: amount } }

test "a tax on every unit raises the whole slope" {
  taxed = engine().with_charge("1.5", start: "0", end: "100")
  expect taxed
    == Curve([Piece { start: "10", end: "100", constant: "50", linear: "3.5", quadratic: "0.03" }])
  expect Pool([taxed, grid()]).split("120")
    == Split { shares: ["125/3", "235/3"], cost: "7175/12", price: "6" }
}

test "overtime makes a corner where it starts" {
  curve = engine().with_charge("2", start: "60", end: "200")
  expect cost_of(curve, "60") == "278"
  expect cost_of(curve, "80") == "442"
  expect cost_of(curve, "100") == "630"
  expect curve.supply_at("6") == only("60") and curve.supply_at("7.6") == only("60")
  expect curve.supply_at("8.2") == only("70")

  split = Pool([curve, grid()]).split("120")
  expect split.shares == ["60", "60"] and split.cost == "518"
}

test "a subsidy covers the first units, and another charge can go on top" {
  subsidized = engine().with_charge("-1", start: "0", end: "30")
  expect cost_of(subsidized, "10") == "63"
  expect cost_of(subsidized, "30") == "107"
  expect cost_of(subsidized, "100") == "520"
  expect subsidized.with_charge("2", start: "60", end: "200").cost_at("80") == Fraction(412)
}

test "below 0, the sign turns over" {
  battery = source("-5", "5", linear: "4", quadratic: "0.5")
  curve = battery.with_charge("-1", start: "-10", end: "0")
  expect cost_of(curve, "-3") == "-4.5"
  expect cost_of(curve, "0") == "0"
  expect cost_of(curve, "3") == "16.5"
  expect curve.supply_at("3.5") == only("0")
}

test "units between 0 and the range are charged too" {
  expect engine().with_charge("2", start: "0", end: "5")
    == Curve([Piece { start: "10", end: "100", constant: "60", linear: "2", quadratic: "0.03" }])
  expect Curve.fixed("20", "7").with_charge("2", start: "5", end: "30") == Curve.fixed("20", "37")
  expect Curve.fixed("-20", "7").with_charge("2", start: "-8", end: "30")
    == Curve.fixed("-20", "-9")
}

test "a charge that nothing pays changes nothing" {
  expect engine().with_charge("2", start: "100", end: "150") == engine()
  expect engine().with_charge("0", start: "20", end: "50") == engine()
  expect engine().with_charge(Fraction(each(2, -2)), start: "50", end: "50") == engine()
}

test "a band that ends below its start is refused, whatever the rate" {
  curve = each(engine(), Curve.fixed("20", "7"))
  expect curve.with_charge(Fraction(each(2, 0, -2)), start: "60", end: "40") fails refusal
    and refusal == :out_of_order("60")
}

test "a charged curve is split in steps" {
  pool = Pool([engine().with_charge("2", start: "65", end: "200"), grid()])
  expect pool.split_in_steps("120", step: "10") == StepSplit {
    shares: ["60", "60"],
    costs: ["278", "240"],
    cost: "518",
    last_price: Fraction(6),
    next_price: Fraction(6),
  }
}

test "a pooled curve is charged on its total" {
  pooled = Pool([engine(), grid()]).curve()
  charged = pooled.with_charge("1", start: "100", end: "180")
  expect charged.range() == Range { low: "10", high: "180" }
  expect charged.cost_at("120") == Fraction(1610, 3) and charged.slope_at("120") == Fraction(7)
  expect pooled.cost_at("120") == Fraction(1550, 3)
}

test "a charge that would make the slope fall is refused there" {
  expect engine().with_charge("2", start: "20", end: "50") fails tax and tax == :slope_falls("50")
  expect engine().with_charge("-1e-30", start: "20", end: "200") fails rebate
    and rebate == :slope_falls("20")
}

// The grid's slope rises by 3 at 40.
test "a corner makes up for a drop in slope that's no larger than its own rise" {
  expect grid().with_charge("2", start: "0", end: "40").cost_at("80") == Fraction(440)
  expect grid().with_charge("3", start: "0", end: "40") == source("0", "80", linear: "6")
  expect grid().with_charge("-3", start: "40", end: "80") == source("0", "80", linear: "3")
  expect grid().with_charge("3.000001", start: "0", end: "40") fails refusal
    and refusal == :slope_falls("40")
}

test "rising tiers go on from the highest down" {
  tiered = engine().with_charge("3", start: "80", end: "100").with_charge("2", "60", "80")
  expect cost_of(tiered, "60") == "278"
  expect cost_of(tiered, "80") == "442"
  expect cost_of(tiered, "100") == "650"
  expect engine().with_charge("2", "60", "80") fails refusal and refusal == :slope_falls("80")
}

test "shrinking rebates go on from the lowest up" {
  tiered = engine().with_charge("-2", start: "0", end: "30").with_charge("-1", "30", "100")
  expect cost_of(tiered, "30") == "77"
  expect cost_of(tiered, "60") == "188"
  expect cost_of(tiered, "100") == "420"
  expect engine().with_charge("-1", "30", "100") fails refusal and refusal == :slope_falls("30")
}
