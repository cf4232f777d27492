import loadshare { Curve, Fraction, Pool, Range, StepSplit }
import ./checks { cost_of }
import ./fleet { plain_fleet }
import ./sources { battery_and_plant, engine, grid, source, uneven_pair }
import ./workloads { rounded_generators }

test "an engine and a grid share a load in steps" {
  pool = Pool([engine(), grid()])
  expect pool.split_in_steps("120", step: "1") == StepSplit {
    shares: ["67", "53"],
    costs: ["318.67", "198"],
    cost: "516.67",
    last_price: Fraction(6),
    next_price: Fraction(6),
  }

  coarse = pool.split_in_steps("120", step: "10")
  expect coarse.shares == ["70", "50"] and coarse.costs == ["337", "180"] and coarse.cost == "517"
}

test "a share can be more than a step away from the ordinary one" {
  pool = Pool(List.filled(4, source("0", "10", quadratic: "1")) + [source("0", "100", "0.8")])
  expect pool.split("10").shares == ["0.4", "0.4", "0.4", "0.4", "8.4"]

  split = pool.split_in_steps("10", step: "1")
  expect split.shares == ["0", "0", "0", "0", "10"] and split.cost == "8"
  expect split.last_price == Fraction(4, 5) and split.next_price == Fraction(4, 5)
}

test "tied steps are shared in proportion" {
  pool = Pool([source("0", "20", "2"), source("0", "10", "2"), source("0", "30", "2")])
  expect pool.split_in_steps("10", step: "1").shares == ["3", "2", "5"]
  expect pool.split_in_steps("3", step: "1").shares == ["1", "1", "1"]
}

test "among equal sources, the first gets the step that's left over" {
  split = Pool(List.filled(3, source("0", "10", quadratic: "1"))).split_in_steps("10", step: "1")
  expect split.shares == ["4", "3", "3"] and split.cost == "34"
  expect split.last_price == Fraction(7) and split.next_price == Fraction(7)
}

test "the lowest total has no last price, and the highest no next one" {
  lowest = Pool(uneven_pair()).split_in_steps("3", step: "1")
  expect lowest.shares == ["1", "2"]
  expect lowest.last_price is none and lowest.next_price == Fraction(1)

  highest = Pool(uneven_pair()).split_in_steps("7", step: "1")
  expect highest.shares == ["3", "4"]
  expect highest.last_price == Fraction(2) and highest.next_price is none
}

test "a total that's out of reach is refused, whether or not it's a multiple" {
  total = each(Fraction(2), Fraction(15, 2))
  expect Pool(uneven_pair()).split_in_steps(total, step: "1") fails refusal
    and refusal == :out_of_reach(total, Range { low: "3", high: "7" })
    and "{refusal}" == "in steps, the sources can meet a total from 3 to 7, but not {total}"
}

test "a total between two multiples is refused" {
  expect Pool(uneven_pair()).split_in_steps("4.5", step: "1") fails refusal
    and refusal == :between_multiples("4", "5")
    and "{refusal}" == "the total isn't a multiple of the step size, but lies between 4 and 5"
  expect Pool(battery_and_plant()).split_in_steps("-0.7", step: "0.5") fails negative
    and negative == :between_multiples("-1", "-0.5")
}

test "a split's step size has to be above 0" {
  step = Fraction(each(0, -1))
  expect Pool(uneven_pair()).split_in_steps(Fraction(each(4, 100)), step) fails refusal
    and refusal == :step_not_positive(step)
}

test "a source that holds no multiple is refused before the total is" {
  pool = Pool(uneven_pair() + [source("0.2", "0.8")])
  expect pool.split_in_steps("100", step: "1") fails :no_multiple_in_source(2)
}

test "an empty pool splits only 0" {
  expect Pool([]).split_in_steps("0", step: "1")
    == StepSplit { shares: [], costs: [], cost: "0", last_price: none, next_price: none }
  expect Pool([]).split_in_steps("1", step: "1") fails refusal
    and refusal == :out_of_reach("1", Range { low: "0", high: "0" })
}

test "sources that have no choice have neither price" {
  split = Pool([Curve.fixed("3", "9"), source("0.5", "1.5", "2")]).split_in_steps("4", step: "1")
  expect split == StepSplit {
    shares: ["3", "1"],
    costs: ["9", "2"],
    cost: "11",
    last_price: none,
    next_price: none,
  }
}

test "a battery takes a negative multiple" {
  expect Pool(battery_and_plant()).split_in_steps("2", step: "0.5") == StepSplit {
    shares: ["-3", "5"],
    costs: ["-7.5", "5"],
    cost: "-2.5",
    last_price: Fraction(1),
    next_price: Fraction(1),
  }
}

test "a pooled curve is one source, whose own sources needn't take multiples" {
  halves = Pool(List.filled(2, source("0", "10", quadratic: "1"))).curve()
  split = Pool([halves, source("0", "10", "3")]).split_in_steps("5", step: "1")
  expect split.shares == ["3", "2"] and split.costs == ["4.5", "6"]
}

test "a pool inside a pool can get a share that its own sources can't meet in steps" {
  (pair, dear) = (List.filled(2, source("0", "15", linear: "1")), source("0", "100", linear: "5"))
  nested = Pool([Pool(pair).curve(), dear]).split_in_steps("30", step: "10")
  expect nested.shares == ["30", "0"] and nested.cost == Fraction(30)
  expect Pool(pair).split_in_steps("30", step: "10") fails refusal
    and refusal == :out_of_reach("30", Range { low: "0", high: "20" })

  flat = Pool(pair + [dear]).split_in_steps("30", step: "10")
  expect flat.shares == ["10", "10", "10"] and flat.cost == Fraction(70)
}

test "ranges of 10^15 steps, or of more than fit in a word, are split at once" {
  n = Fraction.read(each("1e15", "1e40")) else panic("it's a number")
  pool = Pool([source("0", n, quadratic: "1"), source("0", n, quadratic: "2"), source("0", n, n)])
  split = pool.split_in_steps(n.add("1"), step: "1")
  expect split.shares == [n.div("2"), n.div("4"), n.div("4").add("1")]
  expect split.last_price == n and split.next_price == n
}

test "a thousand generators are split in steps, and no step is worth moving" {
  set_time_limit(120s)
  (pool, total) = (Pool(rounded_generators(1000)), Fraction(200_000))
  for step in [Fraction(1, 10), Fraction(1, 1_000_000)] {
    split = pool.split_in_steps(total, step)
    expect Fraction.sum(split.shares) == total and Fraction.sum(split.costs) == split.cost

    last = split.last_price else panic("the total isn't the lowest")
    for index, curve in pool.sources {
      (share, cost) = (split.shares[index], split.costs[index])
      expect share.div(step).denominator.to_int() == 1 and cost == cost_of(curve, share)
      if curve.cost_at(share.sub(step)) is some(less) {
        expect cost.sub(less).is_at_most(last.mul(step))
      }

      if curve.cost_at(share.add(step)) is some(more) {
        expect last.mul(step).is_at_most(more.sub(cost))
      }
    }
  }
}

test "a fleet's cost in steps is what its shares cost, one after another" {
  split = Pool(plain_fleet(300)).split_in_steps("15000", "1")
  var cost = Fraction(0)
  for own in split.costs { cost = cost.add(own) }
  expect split.cost == cost
}
