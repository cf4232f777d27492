# Reviews

## 2027-01-09, at e9dd244
One bug, in speed. No wrong answer turned up, and no panic but the documented one for dividing by 0.

### Bug: a split in steps takes minutes on many straight sources made from float points
**Input.** Each source is one straight piece, and they're all different:

```stet
// exact(x) is Fraction.from_float(x), unwrapped.
var rng = random.new(1), curves = List<Curve>()
for _ in 0..count {
  width = 10.0 + 90.0 * rng.float()
  end = Point { amount: exact(width), cost: exact(width * (1.0 + 8.0 * rng.float())) }
  curves.push(Curve.through([Point { amount: "0", cost: "0" }, end]))
}

split = Pool(curves).split_in_steps(Fraction(50 * count), step: "1")
```

**The right answer** is a split within seconds. README.md gives 0.8 s for 100,000 different straight sources, says that the call takes a few passes, and warns of slow pools only for quadratic terms. The exact answer is long, but that doesn't account for the time: a caller can work out the same `cost` from the returned `costs` in under a tenth of it.

**What it did,** when built by `stet build`. Twice the sources take four times as long, on every call.

| `count` | Pooling | `split` | `split_in_steps` | A caller adding up `costs` in pairs |
|-|-|-|-|-|
| 10,000 | 0.07 s | 0.01 s | 0.6 s | 0.07 s |
| 50,000 | 0.4 s | 0.07 s | 11 s | 1.1 s |
| 100,000 | 0.7 s | 0.15 s | **45 s** | 4 s |
| 200,000 | 1.5 s | 0.3 s | **176 s** | 14 s |

Straight sources that are given by a float slope, and not by points, do take about 0.8 s for 100,000.

### For the owner to decide
These look deliberate, and README.md or NOTES.md names each gap.
1. **Some everyday charges are refused, though the ticket says that any curve can be charged.** On the ticket's engine, a tax of 2 on the first 30 units fails with "the slope falls at 30". Case 1's tax, 1.5 from 0 to 100, fails at 100 on a pool of two engines. A subsidy of 1 on the first 30 units works on the engine, but fails at 0 on the battery. Each of those costs really isn't convex, so SPEC.md calls for the refusal. This is NOTES.md's open question.
2. **Tiers are accepted in one order and refused in another, though the final curve is convex.** On the engine, 2 from 60 to 80 is refused unless 3 from 80 to 200 is already on. Rebates need the opposite order: -1 from 30 to 60 is refused unless -2 from 0 to 30 is already on. README.md's advice, "put the highest on first", fails for those. Should one call take several tiers?
3. **Quadratic sources with several pieces pool much more slowly than README.md's table suggests.** 1,000 sources of ten float offers each took 87 s, against the table's 8 s for sources of one piece. With two decimal places, they took 0.6 s. You've already settled that nothing is rounded to make pooling quicker.

### What was tried
All of it went through a separate program that added the package with `stet add`.
- The ticket's eight cases, README.md's example and the demo gave the right answers.
- 10,000 random pools of up to five sources agreed exactly with a model written in Python's fractions. They had many ties, repeated sources, negative amounts and curves of one amount. That covered all three ways to describe a curve, sums, supply, shuffled pools, both kinds of split, and the rule for ties in steps.
- So did about 50,000 charges, some stacked and some on pooled curves, with edges at 0, at corners and at the ends of the range. Each refusal was at the right edge.
- Reading, printing, rounding and converting floats agreed with Python on about 90,000 calls, including the smallest and largest floats. Numbers of 200,000 digits read back. Malformed text and huge exponents gave none.
- The compiler refuses a bad or interpolated literal, a forged `Curve`, and an edit to a pool's sources.
- These took about a second or less for each call: 100,000 equal or tied sources, a curve of 200,000 points, and 2,000 stacked charges. README.md's other times for pools were about right.
