# loadshare
Several generators, servers or workshops can share a job, each growing more expensive as it takes on more. You describe what each one costs, and this Stet package finds the cheapest way to share any total between them. All of its numbers are exact fractions, so nothing is rounded until you ask.

## Splitting a load
Add the package to your project with `stet add PATH/TO/THIS/FOLDER energy/loadshare`. This program pools two sources, and splits a total of 120 between them. Save it as main.stet, and run it with `stet run main.stet`.

```stet
import energy/loadshare { Curve, Piece, Point, Pool }

fn main() {
  // From 10 to 100 units, x of them cost 50 + 2x + 0.03x^2.
  engine = Curve([Piece { start: "10", end: "100", constant: "50", linear: "2", quadratic: "0.03" }])

  // The first 40 units cost 3 each, and the next 40 cost 6 each.
  grid = Curve.through([
    Point { amount: "0", cost: "0" },
    Point { amount: "40", cost: "120" },
    Point { amount: "80", cost: "360" },
  ])

  split = Pool([engine, grid]).split("120")
  Console.print("{split.shares}")  // [200/3, 160/3]
  Console.print("{split.cost.to_fixed(2)} in all, at {split.price}")  // 516.67 in all, at 6
}
```

The engine takes 200/3 units and the grid 160/3, and the last unit costs 6.

demo/main.stet is a longer example, with three power plants. From this folder, build it with `stet build demo/main.stet -o tmp/demo`, and run `tmp/demo`.

## Calls
A source is described by a *curve*, which gives the cost of each amount in its range. The curve's *slope* is the marginal cost. At a price, an amount *earns* the price times the amount, less its cost.

| Call | What it does |
|-|-|
| `Curve(pieces)` | Makes a curve from pieces, each starting at the amount and cost where the last one ends. |
| `Curve.through(points)` | Joins points with straight pieces. |
| `Curve.of_supply(offers, start_cost)` | Makes a curve from marginal costs, which run straight from each `Offer { price, amount }` to the next. |
| `Curve.fixed(amount, cost)` | Makes the curve of a source that always takes one amount. |
| `curve.range()`, `curve.pieces` | The `low` and `high` ends of the amounts that it allows, and its pieces. |
| `curve.cost_at(amount)`, `curve.slope_at(amount)` | The cost and the marginal cost, or none if the amount is out of range. At a corner, the slope is the one before it. |
| `curve.supply_at(price)` | The amounts, from `low` to `high`, that earn the most at a price. The two differ only if the price is the slope of a straight piece. |
| `curve.supply()` | The whole curve turned around, as offers. `Curve.of_supply` turns it back. |
| `curve.add(other)` | Both costs for the same amount, or none if the curves have no amount in common. |
| `curve.with_charge(rate, start, end)` | A new curve, in which each unit in the band from `start` to `end` costs `rate` more. |
| `Pool(curves)` | Pools the sources, ready to split any number of totals. |
| `pool.curve()` | The cheapest cost for every total. It's an ordinary curve, so it can be a source in a larger pool, but see "Splitting in steps" below. Each call works it out afresh, so keep the result if you need it again. |
| `pool.split(total)` | The `shares` in the sources' order, their `cost`, and the marginal `price`. It fails with `OutOfRange` if the sources can't meet the total. |
| `pool.split_in_steps(total, step)` | The cheapest `shares` that are whole multiples of `step`, each source's own cost in `costs`, their sum as `cost`, and the `last_price` and `next_price`. |
| `pool.reach_in_steps(step)` | The `low` and `high` ends of the totals that the sources can meet in such steps. |
| `curve.supply_in_steps(price, step)` | The lowest and highest of the curve's allowed multiples that earn the most at a price. |

## Describing a source
A curve has to be convex, which means that its slope never falls. There are three ways to describe one:
- Pieces have to join up, and each has to end above its start. Only a lone piece may have just one amount.
- Points need rising amounts, and the slope between them may not fall.
- Offers may repeat an amount or a price, but neither may fall. The cost grows by the area under the line through them.

Any other description fails with a `Refusal`, which gives its first fault and the amount where it is: `:slope_falls(amount)`, `:cost_jumps(amount)`, `:gap_or_overlap(amount)` or `:out_of_order(amount)`. An empty list fails with `:empty`. Two curves are `==` if they allow the same amounts at the same costs.

## Prices and ties
In an ordinary split, amounts divide freely. Its `price` is the pooled curve's slope at the total, and each share earns its source the most at that price. At a corner, a curve's slope is the one before it. At its lowest amount, it's the one after, and a curve of just one amount has a slope of 0.

A source is *tied* if several amounts earn it the most at the split's price. Every tied source goes the same part of the way from its lowest such amount to its highest, so a source gets the same share wherever it's listed.

## Charges
A charge, such as a tax or overtime, adds a rate to each unit in a band of amounts.

```stet
import energy/loadshare { Curve, Piece, Point, Pool }

fn main() {
  engine = Curve([Piece { start: "10", end: "100", constant: "50", linear: "2", quadratic: "0.03" }])
  grid = Curve.through([
    Point { amount: "0", cost: "0" },
    Point { amount: "40", cost: "120" },
    Point { amount: "80", cost: "360" },
  ])

  // Overtime adds 2 to each of the engine's units beyond 60.
  tired = engine.with_charge("2", start: "60", end: "200")
  split = Pool([tired, grid]).split("120")
  Console.print("{split.shares} cost {split.cost}")  // [60, 60] cost 518

  // If it stopped again at 80, the units after that would be cheaper than those before.
  _ = engine.with_charge("2", start: "60", end: "80") catch refusal {
    Console.print("{refusal}")  // the slope falls at 80
  }
}
```

A rate is any number, and a negative one is a rebate. An amount pays it on the part of the band that lies between 0 and that amount, even where that's outside the curve's range. Below 0, units count as negative, so the sign turns over. A rate of 0, or a band that ends where it starts, changes nothing. A charge fails with a `Refusal` in two cases:
- `:out_of_order(start)`, if the band ends below its start, whatever the rate.
- `:slope_falls(edge)`, if the charged curve wouldn't be convex. The slope drops where a positive rate's band ends, and where a rebate's starts. So that edge has to be at or beyond an end of the range, or at a corner where the slope rises by at least as much. Each charge is judged by itself, so the order of tiers matters: put a rising tax's tiers on from the highest band down, and a shrinking rebate's from the lowest band up.

## Splitting in steps
If the sources can only take whole multiples of some size, split the total in steps.

```stet
import energy/loadshare { Curve, Piece, Point, Pool }

fn main() {
  engine = Curve([Piece { start: "10", end: "100", constant: "50", linear: "2", quadratic: "0.03" }])
  grid = Curve.through([
    Point { amount: "0", cost: "0" },
    Point { amount: "40", cost: "120" },
    Point { amount: "80", cost: "360" },
  ])

  pool = Pool([engine, grid])
  split = pool.split_in_steps("120", step: "10")
  Console.print("{split.shares} cost {split.costs}")  // [70, 50] cost [337, 180]
  if split.next_price is some(price) {
    Console.print("{split.cost} in all, and more at {price}")  // 517 in all, and more at 6
  }

  _ = pool.split_in_steps("125", step: "10") catch refusal {
    if refusal is :between_multiples(below, above) {
      Console.print("try {below} or {above}")  // try 120 or 130
    }
  }
}
```

One step size, which is any number above 0, serves all the sources. Each may take the multiples of it, counted from 0, that lie in its range. A step's price is the cost that it adds, divided by its size. `last_price` is what the cheapest split of one step less would save, and `next_price` what that of one step more would add, each divided by the step size. They're none at the lowest and the highest total.

Each source takes all its steps that are priced below the last price. The steps still needed are shared in proportion to how many each has at exactly that price. Each gets the whole part of its portion, and those left over go one each to the largest fractional parts, and among equal ones to the source listed first.

A pooled curve counts as one source in steps. Its share is a multiple, but its own sources may not be able to meet that in whole steps, and the cost can be too low for them. So if each source has to take whole steps, list them all in one pool. For example, two sources from 0 to 15 at 1 a unit and a grid at 5 share 30 in steps of 10 at a cost of 70. With the two as one pooled curve, it's given all 30 at a cost of 30, though they only reach 20 in such steps.

`split_in_steps`, `reach_in_steps` and `supply_in_steps` fail with a `StepRefusal`, which prints as plain words. It's the first of these that applies:

| Case | From | When |
|-|-|-|
| `:step_not_positive(step)` | all three | The step size isn't above 0. |
| `:no_multiple` | supply | The curve's range holds no multiple. |
| `:no_multiple_in_source(position)` | split, reach | A source's range holds none. This is the first such source, counted from 0. |
| `:out_of_reach(total, reach)` | split | The total is outside the reach. |
| `:between_multiples(below, above)` | split | The total isn't a multiple. |

## Numbers
Where a `Fraction` is expected, write a literal such as `"2.5"` or `"100/3"`. At run time, use `Fraction(5)`, `Fraction(100, 3)`, `Fraction.read(text)` or `Fraction.from_float(x)`. A fraction has `add`, `sub`, `mul`, `div`, `compare`, `to_fixed(places)` and `to_float()`, and prints exactly. Dividing one by 0, or giving it 0 as a denominator, panics.

Don't work out costs in floats. A float is taken as the decimal that it prints as, with no tolerance, so rounding puts bends in a straight line, and most flat tariffs are then refused. For example, `0.01 * 70.0` is 0.7000000000000001, so points at 0, 10, … 100 with such costs fail with "the slope falls at 70". Convert the rate and the amounts first, and multiply the fractions, as in `rate.mul(amount)`. Or give the rate itself: `Curve.of_supply([Offer { price: "0.01", amount: "0" }, Offer { price: "0.01", amount: "100" }], "0")`.

## Speed and memory
Pooling takes one sort and one pass over the sources' pieces, and a split a few passes over the sources. So does a split in steps, however many steps the ranges hold. A charge takes a few passes over the curve's pieces. Beyond that, the time depends on how long the exact numbers get.

| Sources, all different | Pooling | One split | One in steps | `pool.curve()` |
|-|-|-|-|-|
| 100,000 straight, through float points | 0.3 s | 0.2 s | 2 s | 0.4 s |
| The same, each with an overtime charge | 0.5 s | 0.3 s | 3 s | too large |
| The same, each cut short by `add` | 0.2 s | up to 2 s | up to 4 s | too large |
| 1,000 quadratic, with five-digit terms | 0.07 s | 0.02 s | 0.02 s | 0.5 s |
| 100 quadratic, from floats | 0.005 s | 0.002 s | 0.003 s | 0.03 s |
| 1,000 quadratic, from floats | 1 s | 0.08 s | 0.07 s | 6 s |
| 1,000 of ten offers each, with two decimal places | 0.04 s | 0.01 s | 0.03 s | 0.04 s |
| 1,000 of ten offers each, from floats | 9 s | 0.15 s | 0.2 s | 55 s |

Pooling and splitting any of these takes under 300 MB. The last row's curve takes 1 GB.
- **Quadratic pieces.** The time goes by the number of pieces, and not of sources, and by how many different ones overlap in price, and their digits. Ten rising offers make nine pieces. Twice as many overlapping sources take up to eight times as long to pool and to make a curve of. Numbers with few digits are much quicker than floats, which have up to 17.
- **The whole curve of a big straight fleet.** If sources that were made from points are charged or cut short between those points, each corner of the pooled curve has a very long cost. With overtime, `pool.curve()` took 2.5 s and 1 GB for 10,000 sources, and 10 s and 3.6 GB for 20,000. Twice as many take four times the time and memory, so 100,000 would need about 90 GB. Splits never make that curve.
- **Amounts that aren't decimals.** If each source's range ends at a fraction with its own long denominator, such as one float divided by another, pooling itself grows in that way. 10,000 such sources took 1 s and 1 GB.

Adding curves one after another also makes the numbers longer. With 20 points from floats in each, 100 curves took 0.3 s, and 400 took 16 s.

## What's proved
Stet's prover has checked these for every input:
- **A split is right, and is the cheapest.** Its shares add up exactly to the total, each is within its source's range, and they cost what the split says. No other shares cost less, and a total is only refused if the sources can't meet it. Its price and its ties follow the rules above.
- **So is a split in steps,** among the whole multiples of a step size that's above 0. The reach, the supply in steps and the choice of refusal also follow the rules above.
- **The pooled curve gives the cheapest cost of every total.** It's the same in any order of the sources, and if some of them are replaced by their own pooled curve.
- **In an ordinary split, a source gets the same share wherever it's listed.** In steps, the order changes neither the whole cost nor the prices, and moves no share by more than one step.
- **A curve is what you described.** A description is accepted exactly if it follows the rules above, and a refusal names a real fault of the first bad piece, point or offer. A curve's costs, slopes and supply are exact, and so is the sum of two curves.
- **A charge adds just what it says.** It's only refused if its band is out of order, or if the slope really would fall.
- **Arithmetic on fractions is exact.** Two fractions are `==` exactly if they're the same number, and two curves if they have the same range and costs.
- **Making a curve or a pool, and asking either for a cost, a slope, a supply, a sum, a charge, a reach or a split, always ends and never panics.**

The proofs say nothing about speed, and assume that neither the memory nor the stack runs out. They rely on the claims of Stet's standard library and of `big`, its package for long integers, which are proved separately.

The exact claims are the `claim` lines at the top of each public function and below each type, and `stet prove --list-claims` lists them all. Those that compare several calls are in a `pub proof fn`, such as the laws in order.stet. curve_meaning.stet and pool_meaning.stet define the terms that the claims use for curves and pools. You needn't read anything in proofs/ to know what's promised.

## What's only tested
- Reading, printing and rounding fractions are only tested, as are literals such as `"2.5"` and converting to and from floats.
- So are the words of a refusal, which one is given if a piece or an offer has two faults, and the rule of thumb above for which charges make the slope fall.
- Scripts in test/ limit the work and the memory that calls take, and check the answers for fleets of 100,000. The times above were measured by hand.
- The tests run the demo and each program on this page, and check what they print.

The tests also check the proved rules against slow, plain models, in case a claim is itself wrong. To check everything, run `stet prove --thorough`, and then `stet test --thorough --scripts`.
