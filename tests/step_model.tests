// Compares splits in steps with two slow models. One tries every way of meeting each total, and
// knows nothing of prices or convexity. The other lists every step, and follows the rule for ties.

import loadshare { Curve, Fraction, Piece, Pool }
import random
import ./checks { cost_of }
import ./sketch { PoolSketch, Step, multiples_in }

// A source's allowed multiples, in order, and what each costs.
data Menu { amounts: List<Fraction>, costs: List<Fraction> }

fn menu_of(curve: Curve, step: Fraction) -> Menu {
  amounts = multiples_in(curve, step)
  Menu { amounts, costs: amounts.map(amount => cost_of(curve, amount)) }
}

// Returns the cheapest cost of each total, from the lowest up.
fn cheapest_costs(menus: [Menu]) -> List<Fraction> {
  var cheapest: List<Fraction> = ["0"]
  for menu in menus {
    var next = List<Fraction>()
    for others, their_cost in cheapest {
      for own, own_cost in menu.costs {
        (at, cost) = (others + own, their_cost.add(own_cost))
        if at == next.size { next.push(cost) } else { next[at] = next[at].min(cost) }
      }
    }

    cheapest = next
  }

  cheapest
}

fn rate(costs: [Fraction], at: Int, step: Fraction) -> Fraction? {
  (try costs.get(at + 1)).sub(try costs.get(at)).div(step)
}

// Returns how many steps each source takes above its lowest multiple.
fn steps_taken(menus: [Menu], needed: Int, last_price: Fraction?, step: Fraction) -> List<Int> {
  last = last_price else return menus.map(_ => 0)
  prices = menus.map(menu => {
    List.filled_by(menu.costs.size, at => rate(menu.costs, at, step)).filter_map(price => price)
  })

  var taken: List<Int> = prices.map(own => own.count(price => price.is_less_than(last)))
  ties = prices.map(own => own.count(price => price == last))
  portions = ties.map(tied => (needed - taken.sum()) * tied)
  for at, portion in portions { taken[at] += portion / ties.sum() }

  by_fraction = List.filled_by(menus.size, at => at).sorted_by(at => -(portions[at] % ties.sum()))
  for at in by_fraction.first_items(needed - taken.sum()) { taken[at] += 1 }
  taken
}

// Leaves out the curves that hold no multiple, which the tests of the reach cover.
fn usable(curves: [Curve], step: Fraction) -> List<Curve> {
  curves.filter(curve => not multiples_in(curve, step).is_empty())
}

fn expect_models_agree(curves: List<Curve>, step: Fraction) {
  (pool, menus) = (Pool(curves), curves.map(curve => menu_of(curve, step)))
  lowest = Fraction.sum(menus.map(menu => menu.amounts[0]))
  cheapest = cheapest_costs(menus)
  for needed, cost in cheapest {
    split = pool.split_in_steps(lowest.add(step.mul(Fraction(needed))), step)
    expect split.cost == cost
    expect split.last_price == rate(cheapest, needed - 1, step)
    expect split.next_price == rate(cheapest, needed, step)

    taken = steps_taken(menus, needed, rate(cheapest, needed - 1, step), step)
    expect split.shares == List.filled_by(menus.size, at => menus[at].amounts[taken[at]])
    expect split.costs == List.filled_by(menus.size, at => menus[at].costs[taken[at]])
  }
}

test "every total within reach is split as the models say" (sketch: PoolSketch, step: Step) {
  expect_models_agree(usable(sketch.curves(), step.size), step.size)
}

// With this many sources, the ordinary split is many steps from the answer.
test "many sources with uneven ends are split as the models say" {
  var rng = random.new(each(1, 2, 3)), curves = List<Curve>()
  for _ in 0..30 {
    start = Fraction(rng.below(40) - 30, 10)
    end = start.add(Fraction(10 + rng.below(40), 10))
    (linear, quadratic) = (Fraction(rng.below(6), 2), Fraction(rng.below(3), 4))
    curves.push(Curve([Piece { start, end, linear, quadratic }]))
  }

  expect_models_agree(curves, "1")
}

test "another order moves a share by at most a step" (sketch: PoolSketch, step: Step, seed: u8) {
  curves = usable(sketch.curves(), step.size)
  var rng = random.new(seed), order = List.filled_by(curves.size, at => at)
  rng.shuffle(edit order)

  (pool, shuffled) = (Pool(curves), Pool(order.map(at => curves[at])))
  reach = pool.reach_in_steps(step.size)
  var total = copy reach.low
  while total.is_at_most(reach.high) {
    (a, b) = (pool.split_in_steps(total, step.size), shuffled.split_in_steps(total, step.size))
    expect a.cost == b.cost and a.last_price == b.last_price and a.next_price == b.next_price
    for moved, at in order {
      expect [step.size.neg(), Fraction(0), step.size].has(a.shares[at].sub(b.shares[moved]))
    }

    total = total.add(step.size)
  }
}
