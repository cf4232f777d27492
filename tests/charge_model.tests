// Compares charges with a slow model, which goes through an amount's units half a unit at a time.

import loadshare { Curve, Fraction, Pool }
import ./sketch { PoolSketch, Sketch, Small, Stretch, amounts_in }

// A sketch's range lies between -3 and 11, and its corners are at halves.
type Halves = Int where -8 <= it <= 24

data Charge { rate: Small, one_edge: Halves, other_edge: Halves }

fn Charge.start(self) -> Fraction { Fraction(min(@one_edge, @other_edge), 2) }

fn Charge.end(self) -> Fraction { Fraction(max(@one_edge, @other_edge), 2) }

fn Charge.on(self, amount: Fraction) -> Fraction {
  var units = Fraction(0)
  for half in min(@one_edge, @other_edge)..max(@one_edge, @other_edge) {
    (low, high) = (Fraction(half, 2), Fraction(half + 1, 2))
    if half >= 0 and low.is_less_than(amount) { units = units.add(high.min(amount).sub(low)) }
    if half < 0 and amount.is_less_than(high) { units = units.sub(high.sub(low.max(amount))) }
  }

  units.mul(Fraction(@rate))
}

fn Charge.cost_with(self, curve: Curve, amount: Fraction) -> Fraction? {
  (try curve.cost_at(amount)).add(@on(amount))
}

// Goes by the costs alone: a tiny step up to the amount costs more than the next such step.
fn Charge.makes_slope_fall(self, curve: Curve, amount: Fraction) -> Bool {
  before = @cost_with(curve, amount.sub("1e-9")) else return false
  after = @cost_with(curve, amount.add("1e-9")) else return false
  here = @cost_with(curve, amount) else panic("it's between two amounts that are in range")
  after.sub(here).is_less_than(here.sub(before))
}

// Returns the charged curve, or the old one if the charge is rightly refused.
fn checked_charge(curve: Curve, charge: Charge) -> Curve {
  (rate, start, end) = (Fraction(charge.rate), charge.start(), charge.end())
  if [start, end].first_where(edge => charge.makes_slope_fall(curve, edge)) is some(edge) {
    expect curve.with_charge(rate, start, end) fails refusal and refusal == :slope_falls(edge)
    return curve
  }

  charged = curve.with_charge(rate, start, end)
  expect charged.range() == curve.range() and Curve(charged.pieces) == charged
  for amount in amounts_in(curve) + amounts_in(charged) + [start, end] {
    expect charged.cost_at(amount) == charge.cost_with(curve, amount)
  }

  charged
}

test "each charge adds what the model says, or is refused where the slope falls" (
  sketch: Sketch,
  charges: [Charge; 3],
) {
  var curve = sketch.curve()
  for charge in charges { curve = checked_charge(curve, charge) }
}

test "so does a charge on a pooled curve" (sketch: PoolSketch, charge: Charge) {
  _ = checked_charge(Pool(sketch.curves()).curve(), charge)
}

// Its range runs from -1 to 1.5. Its slope rises by 2 at -0.5, and by 1 at 0.5.
test "so does every band around a curve with corners on both sides of 0" {
  stretches: List<Stretch> = [
    Stretch { halves: 1, step: 0, climb: 1 },
    Stretch { halves: 2, step: 2, climb: 0 },
    Stretch { halves: 2, step: 1, climb: 2 },
  ]

  curve = Sketch { start: -1, start_cost: 2, start_slope: -1, stretches }.curve()
  for start in -4..=5 {
    for end in start..=5 {
      for rate in -3..=3 {
        _ = checked_charge(curve, Charge { rate, one_edge: start, other_edge: end })
      }
    }
  }
}
