# Reviews

## 2027-01-09, at e9dd244
One bug, in speed. No wrong answer turned up, and no panic but the documented one for dividing by 0.

### Bug: a split in steps takes minutes on many straight sources made from float points
**Input.** Each source is one straight piece, and they're all different:

```stet
// exact(x) is Fraction.from_float(x), unwrapped.
var rng = random.new(1), curves = List<Curve>()
for _ in 0..count {
  width = 10.0 + 90.0 * rng.float()
  end = Point { amount: exact(width), cost: exact(width * (1.0 + 8.0 * rng.float())) }
  curves.push(Curve.through([Point { amount: "0", cost: "0" }, end]))
}

split = Pool(curves).split_in_steps(Fraction(50 * count), step: "1")
```

**The right answer** is a split within seconds. README.md gives 0.8 s for 100,000 different straight sources, says that the call takes a few passes, and warns of slow pools only for quadratic terms. The exact answer is long, but that doesn't account for the time: a caller can work out the same `cost` from the returned `costs` in under a tenth of it.

**What it did,** when built by `stet build`. Twice the sources take four times as long, on every call.

| `count` | Pooling | `split` | `split_in_steps` | A caller adding up `costs` in pairs |
|-|-|-|-|-|
| 10,000 | 0.07 s | 0.01 s | 0.6 s | 0.07 s |
| 50,000 | 0.4 s | 0.07 s | 11 s | 1.1 s |
| 100,000 | 0.7 s | 0.15 s | **45 s** | 4 s |
| 200,000 | 1.5 s | 0.3 s | **176 s** | 14 s |

Straight sources that are given by a float slope, and not by points, do take about 0.8 s for 100,000.

### For the owner to decide
These look deliberate, and README.md or NOTES.md names each gap.
1. **Some everyday charges are refused, though the ticket says that any curve can be charged.** On the ticket's engine, a tax of 2 on the first 30 units fails with "the slope falls at 30". Case 1's tax, 1.5 from 0 to 100, fails at 100 on a pool of two engines. A subsidy of 1 on the first 30 units works on the engine, but fails at 0 on the battery. Each of those costs really isn't convex, so SPEC.md calls for the refusal. This is NOTES.md's open question.
2. **Tiers are accepted in one order and refused in another, though the final curve is convex.** On the engine, 2 from 60 to 80 is refused unless 3 from 80 to 200 is already on. Rebates need the opposite order: -1 from 30 to 60 is refused unless -2 from 0 to 30 is already on. README.md's advice, "put the highest on first", fails for those. Should one call take several tiers?
3. **Quadratic sources with several pieces pool much more slowly than README.md's table suggests.** 1,000 sources of ten float offers each took 87 s, against the table's 8 s for sources of one piece. With two decimal places, they took 0.6 s. You've already settled that nothing is rounded to make pooling quicker.

### What was tried
All of it went through a separate program that added the package with `stet add`.
- The ticket's eight cases, README.md's example and the demo gave the right answers.
- 10,000 random pools of up to five sources agreed exactly with a model written in Python's fractions. They had many ties, repeated sources, negative amounts and curves of one amount. That covered all three ways to describe a curve, sums, supply, shuffled pools, both kinds of split, and the rule for ties in steps.
- So did about 50,000 charges, some stacked and some on pooled curves, with edges at 0, at corners and at the ends of the range. Each refusal was at the right edge.
- Reading, printing, rounding and converting floats agreed with Python on about 90,000 calls, including the smallest and largest floats. Numbers of 200,000 digits read back. Malformed text and huge exponents gave none.
- The compiler refuses a bad or interpolated literal, a forged `Curve`, and an edit to a pool's sources.
- These took about a second or less for each call: 100,000 equal or tied sources, a curve of 200,000 points, and 2,000 stacked charges. README.md's other times for pools were about right.

## 2027-01-09, at 8037a1e
A second review of the same code, so the bug above still stands. It found one more, in memory and speed, and no wrong answer.

### Bug: pooling many straight sources runs out of memory once they're charged overtime
**Input.** These are the first review's sources, each with a charge that starts inside its range. Every piece is still straight.

```stet
// exact(x) is Fraction.from_float(x), unwrapped.
var rng = random.new(1), curves = List<Curve>()
for _ in 0..count {
  width = 10.0 + 90.0 * rng.float()
  end = Point { amount: exact(width), cost: exact(width * (1.0 + 8.0 * rng.float())) }
  plain = Curve.through([Point { amount: "0", cost: "0" }, end])
  curves.push(plain.with_charge("2", start: "5", end: "1000"))
}

split = Pool(curves).split(Fraction(50 * count))
```

**The right answer** is a split within seconds, which for 100,000 costs 32128736.37 to two places. The ticket says that a charged curve is an ordinary one that can be pooled. README.md gives 0.5 s to pool 100,000 different straight sources, warns of slow pools only for quadratic terms, and gives no figure for memory. The split doesn't need that much: a caller that sorts the pieces by slope and fills the cheapest first gets the same exact shares and cost, at each size that the pool survives.

**What it did,** when built by `stet build` and limited to 16 GB. Twice the sources take four times the time and memory, nearly all of it in `Pool(curves)`.

| `count` | Pool and split | The same with no charge | A caller's own split, with the charge |
|-|-|-|-|
| 10,000 | 3 s, 1 GB | 0.1 s, 21 MB | 0.04 s, 15 MB |
| 20,000 | 11 s, 3.7 GB | 0.2 s, 46 MB | 0.08 s, 32 MB |
| 40,000 | 47 s, 14 GB | 0.5 s, 87 MB | 0.3 s, 63 MB |
| 100,000 | **"The program ran out of memory", after 78 s** | 1.3 s, 210 MB | 0.7 s, 150 MB |

It doesn't take floats. With the points rounded to three places, 100,000 took 15 s and 6 GB to pool, and with two places 4 s and 1.9 GB. Nor does it take a charge: cutting each range short with `add` took 180 MB for 4,000 sources, against 8 MB. A charge that covers the whole range does no harm.

### For the owner to decide
Both look deliberate, and NOTES.md gives each rule.
1. **In steps, a pool inside a pool can be given a share that its own sources can't meet.** Two sources each run from 0 to 15 at 1 a unit, and a grid from 0 to 100 at 5. The two's pooled curve and the grid share 30 in steps of 10 as 30 and 0, at a cost of 30. But the inner pool then refuses 30, since it only reaches 20 in such steps. Listed together, the three take 10 each, at a cost of 70. README.md says that a pooled curve can be a source in a larger pool. Should it warn of this?
2. **Most flat tariffs are refused if their points are worked out in floats.** With points at 0, 10, … 100 and costs of `rate * amount`, 613 of the 1,000 rates from 0.01 to 10.00 fail. At 0.01, "the slope falls at 70". You've already settled that there's no tolerance, but README.md offers `from_float` with no warning.

### What was tried
All of it went through a separate program that added the package with `stet add`.
- 1,000 random pools, with amounts and prices scaled by 1e-300 to 1e300, were charged and then pooled in two groups. Splitting the outer pool and then the inner ones gave the same shares as one flat pool, and the opposite charge always gave back the first curve.
- Those pools, and their splits in steps as small as 1e-39 of that scale, printed the same from native tasks, JavaScript and Wasm. JavaScript was about 15 times slower than Wasm.
- Fractions read rightly from CSV and from JSON strings, and a pooled curve's pieces came back equal through JSON. A bare JSON number is refused, with "must be a string". A curve can be a `const`.
- Exponents at the limits of 32 and 64 bits, odd signs and non-ASCII digits were read rightly or gave none. The lowest Int works above or below the line. A million digits print in under a second.
- With 1,000 quadratic sources from floats, pooling in groups, adding a source to the pooled curve, rebuilding it from its pieces or its supply, and adding it to itself each took at most about one and a half times as long as the first pooling.
