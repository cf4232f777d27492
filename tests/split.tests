import loadshare { Curve, Fraction, OutOfRange, Piece, Pool, Range, Split, StepSplit }
import random
import ./checks { checked_split }
import ./fleet { charged, plain_fleet, with_overtime }
import ./sketch { PoolSketch, amounts_in }
import ./sources { engine, grid, source }
import ./workloads { generators }

// Wood and Wollenberg's three generators, from Power Generation, Operation, and Control.
test "a textbook's dispatch is found" {
  split = Pool([
    Curve([
      Piece { start: "150", end: "600", constant: "561", linear: "7.92", quadratic: "0.001562" },
    ]),
    Curve([
      Piece { start: "100", end: "400", constant: "310", linear: "7.85", quadratic: "0.00194" },
    ]),
    Curve([
      Piece { start: "50", end: "200", constant: "78", linear: "7.97", quadratic: "0.00482" },
    ]),
  ]).split("850")

  expect split.shares.map(share => share.to_fixed(1)) == ["393.2", "334.6", "122.2"]
  expect split.price.to_fixed(3) == "9.148"
  expect Fraction.sum(split.shares) == Fraction(850)
}

test "thirds add up exactly" {
  expect Pool(List.filled(3, source("0", "50", quadratic: "1"))).split("100")
    == Split { shares: ["100/3", "100/3", "100/3"], cost: "10000/3", price: "200/3" }
}

test "tied sources each take the same part of their tied stretch" {
  pool = Pool([source("0", "10", "2"), source("0", "4", "1"), source("5", "35", "2")])
  expect pool.split("29") == Split { shares: ["5", "4", "20"], cost: "54", price: "2" }
}

test "at a corner, the price is that of the last unit made" {
  pool = Pool([source("0", "10", "5"), source("0", "4", "1")])
  expect pool.split("4").price == Fraction(1) and pool.split("4.001").price == Fraction(5)
  expect pool.split("0").price == Fraction(1) and pool.split("14").price == Fraction(5)
}

test "a source with no choice doesn't set the price of the lowest or the highest total" {
  slope = each(Fraction(-2), Fraction(2))
  pool = Pool([Curve.fixed("3", "9"), source("0", "4", slope)])
  expect pool.split(each(Fraction(3), Fraction(7))).price == slope
}

test "a source with a negative amount takes in what the others make" {
  pool = Pool([source("0", "10", "1"), source("-4", "4", "3")])
  expect pool.split("5") == Split { shares: ["9", "-4"], cost: "-3", price: "1" }
}

test "a total that the sources can't meet is refused" {
  pool = Pool([source("1", "2", "1"), Curve.fixed("3", "9")])
  total = each(Fraction(3999, 1000), Fraction(5001, 1000))
  expect pool.split(total) fails problem
    and problem == OutOfRange { total, range: Range { low: "4", high: "5" } }
    and "{problem}" == "the sources can meet a total from 4 to 5, but not {total}"
}

test "a pool of nothing splits a total of 0" {
  expect Pool([]).split("0") == Split { shares: [], cost: "0", price: "0" }
}

test "sources that each take one amount meet only their sum" {
  pool = Pool([Curve.fixed("3", "9"), Curve.fixed("-1", "4")])
  expect pool.curve() == Curve.fixed("2", "13")
  expect pool.split("2") == Split { shares: ["3", "-1"], cost: "13", price: "0" }
  expect pool.split("3") fails problem
    and problem == OutOfRange { total: "3", range: Range { low: "2", high: "2" } }
  expect pool.split_in_steps("2", step: "2") fails :no_multiple_in_source(0)
}

test "a total that just fills the cheap source has its price, and the next step the dear one's" {
  pool = Pool([source("0", "10", "1"), source("0", "10", "5")])
  expect pool.curve().supply_at("3") == Range { low: "10", high: "10" }
  expect pool.split("10") == Split { shares: ["10", "0"], cost: "10", price: "1" }

  stepped = pool.split_in_steps("10", step: "1")
  expect stepped.shares == ["10", "0"]
  expect stepped.last_price == Fraction(1) and stepped.next_price == Fraction(5)
}

test "a pool inside a pool passes its share on as one pool of them all would" {
  (inner, spare) = (Pool([engine(), grid()]), source("0", "20", linear: "6"))
  expect Pool([inner.curve(), spare]).split("130")
    == Split { shares: ["1100/9", "70/9"], cost: "1730/3", price: "6" }
  expect inner.split("1100/9").shares == ["200/3", "500/9"]
  expect Pool([engine(), grid(), spare]).split("130")
    == Split { shares: ["200/3", "500/9", "70/9"], cost: "1730/3", price: "6" }
}

test "two batteries share a negative total, freely and in steps" {
  pool = Pool([source("-5", "5", "4", quadratic: "0.5"), source("-3", "3", "2", quadratic: "1")])
  expect pool.split("-4") == Split { shares: ["-10/3", "-2/3"], cost: "-26/3", price: "2/3" }
  expect pool.reach_in_steps("2/3") == Range { low: "-22/3", high: "22/3" }
  expect pool.split_in_steps("-4", step: "2/3") == StepSplit {
    shares: ["-10/3", "-2/3"],
    costs: ["-70/9", "-8/9"],
    cost: "-26/3",
    last_price: Fraction(1, 3),
    next_price: Fraction(1),
  }
}

test "the shares are in range, add up, and cost what the pooled curve says" (sketch: PoolSketch) {
  pool = Pool(sketch.curves())
  pooled = pool.curve()
  for total in amounts_in(pooled) {
    split = checked_split(pool, total)
    expect sketch.modeled_cost(split.shares) == split.cost and pooled.cost_at(total) == split.cost
    expect pooled.slope_at(total) == split.price
  }
}

test "no shift between two sources lowers the cost" (sketch: PoolSketch, pick: u8) {
  pool = Pool(sketch.curves())
  totals = amounts_in(pool.curve())
  split = pool.split(totals[Int(pick) % totals.size])
  for giver in 0..split.shares.size {
    for taker in 0..split.shares.size {
      for shift in [Fraction(1, 1_000_000), Fraction(1, 2)] {
        var shares = copy split.shares
        shares[giver] = shares[giver].sub(shift)
        shares[taker] = shares[taker].add(shift)
        if sketch.modeled_cost(shares) is some(cost) { expect split.cost.is_at_most(cost) }
      }
    }
  }
}

test "a source's share doesn't depend on its place in the list" (sketch: PoolSketch) {
  forward = Pool(sketch.curves())
  backward = Pool(sketch.curves().reversed())
  for total in amounts_in(forward.curve()) {
    expect backward.split(total).shares.reversed() == forward.split(total).shares
  }
}

// Returns none if a share is out of its source's range.
fn PoolSketch.modeled_cost(self, shares: [Fraction]) -> Fraction? {
  var cost = Fraction(0)
  for index, sketch in @sources {
    if not sketch.curve().range().has(shares[index]) { return none }
    cost = cost.add(sketch.cost_at(shares[index]))
  }

  cost
}

test "a hundred sources of very different sizes are still split exactly" {
  var rng = random.new(7), sources = List<Curve>()
  for _ in 0..100 {
    end = Fraction(Int(10).pow(rng.below(19)), 1_000_003)
    linear = Fraction(rng.below(2000) - 1000, 100)
    quadratic = Fraction(rng.below(4) * rng.below(100_000), 7919).div(end)
    sources.push(Curve([Piece { start: "0", end, linear, quadratic }]))
  }

  pool = Pool(sources)
  pooled = pool.curve()
  expect Pool(sources.reversed()).curve() == pooled
  expect pooled.range().high == Fraction.sum(sources.map(curve => curve.range().high))
  for piece in pooled.pieces.chunks(20).map(pieces => pieces[0]) {
    total = piece.start.add(piece.end).div("2")
    expect pooled.cost_at(total) == checked_split(pool, total).cost
  }
}

test "measured sources are split exactly" {
  _ = checked_split(Pool(generators(20)), Fraction(each(1000, 3000, 6000)))
}

test "a fleet with overtime or a rebate costs what its shares do" {
  (plain, total) = (plain_fleet(300), Fraction(each(0, 700, 15_000)))
  fleet = each(with_overtime(plain), charged(plain, "-1", "0", "4"))
  _ = checked_split(Pool(fleet), total)
}
