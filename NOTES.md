# Notes

## Open questions about the spec
- **Are amounts whole units?** SPEC.md doesn't say. They can be divided freely, and every number is an exact fraction, since shares couldn't otherwise be both the cheapest and exact. A caller who rounds the shares has to make them add up again.
- **Can a source be switched off?** No. Each source takes an amount within its range, so one whose range starts above 0 always runs. A choice between "off" and "at least 10" isn't convex.
- **Can a range be endless?** No. It has two ends, and includes both.
- **Who gets the load when several sources cost the same?** Each takes the same part of the stretch over which it's tied, so that the order of the sources favors nobody.
- **Should a curve that's only off by a float's rounding be accepted?** It isn't, since SPEC.md refuses a slope that ever falls. So points on the line `0.1 * x`, worked out in floats, are refused at 3, where the cost is 0.30000000000000004. A caller has to work them out as fractions, or give marginal costs to `Curve.of_supply`. A tolerance would accept them, but the curve would no longer cost just what was described.
- **Does a pool have to hold thousands of different quadratic sources?** It can, but its exact numbers make that slow: 1,000 from floats take 8 s, and each doubling five to eight times as long. A caller can round the terms first. The package could only be much quicker by rounding them itself.
- **Should reading limit a number's digits?** It doesn't, so that whatever is printed reads back. A million digits take about 6 s, so a program that reads strangers' text should limit its length.

## Rules that always hold
1. The shares add up exactly to the total that I asked for, and no source gets an amount outside its range.
2. No way of shifting the load between the sources is cheaper than the split that I'm given.
3. The pooled curve's cost for a total is what that split really costs, and every total that the sources can meet has a split.
4. Pooling gives the same curve in any order.
5. A curve whose slope ever falls is refused at that point. One that's accepted costs just what I described.
6. The amounts that a curve supplies at a price are those that earn the most at that price.
7. The sum of two curves costs what the two cost together, at every amount that both allow.
8. Equal numbers are `==`, and so are curves with the same costs, however they were written.
9. No description of a curve, list of sources or total makes the package panic.

## Other rules
- Amounts, costs and prices may be negative, as for a battery that charges.
- A piece that bends down is refused at its start, where its slope begins to fall.
- A gap or an overlap is refused where the earlier piece ends.
- A piece may have no width only if it's the whole curve. Points need rising amounts, but offers may repeat an amount or a price.
- If an offer's amount and price both fall, it's refused as out of order.
- At a curve's lowest amount, the slope is the one after it. So that's a split's price at the lowest total.
- A curve of just one amount has a slope of 0, so that's the price of a split in which no source has a choice.
- A pool of no sources meets only a total of 0, at no cost.
- A float is taken as the decimal that it prints as, so 0.1 is exactly 1/10.
- Text with an exponent beyond 5,000 either way isn't read as a number, since a few characters could otherwise fill the memory.
- `to_fixed` rounds a tie to the even digit. Dividing a fraction by 0 panics, as it does for an Int.
