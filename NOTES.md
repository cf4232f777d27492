# Notes

## Open questions about the spec
- **Are amounts whole units?** SPEC.md doesn't say. They can be divided freely, and every number is an exact fraction, since shares couldn't otherwise be both the cheapest and exact. A caller who rounds the shares has to make them add up again.
- **Can a source be switched off?** No. Each source takes an amount within its range, so one whose range starts above 0 always runs. A choice between "off" and "at least 10" isn't convex.
- **Can a range be endless?** No. It has two ends, and includes both.
- **Who gets the load when several sources cost the same?** Each takes the same part of the stretch over which it's tied, so that the order of the sources favors nobody.

## Rules that always hold
1. The shares add up exactly to the total that I asked for, and no source gets an amount outside its range.
2. No way of shifting the load between the sources is cheaper than the split that I'm given.
3. The pooled curve's cost for a total is what that split really costs, and every total that the sources can meet has a split.
4. Pooling gives the same curve in any order.
5. A curve whose slope ever falls is refused at that point. One that's accepted costs just what I described.
6. The amounts that a curve supplies at a price are those that earn the most at that price.
7. The sum of two curves costs what the two cost together, at every amount that both allow.
8. Equal numbers are `==`, and so are curves with the same costs, however they were written.
9. No description of a curve, list of sources or total makes the package panic.

## Other rules
- Amounts, costs and prices may be negative, as for a battery that charges.
- A piece that bends down is refused at its start, where its slope begins to fall.
- A piece may have no width only if it's the whole curve. Points need rising amounts, but offers may repeat an amount or a price.
- If an offer's amount and price both fall, it's refused as out of order.
- At a curve's lowest amount, the slope is the one after it. So that's a split's price at the lowest total.
- A curve of just one amount has a slope of 0, so that's the price of a split in which no source has a choice.
- A pool of no sources meets only a total of 0, at no cost.
- A float is taken as the decimal that it prints as, so 0.1 is exactly 1/10.
- Text with an exponent beyond 5,000 either way isn't read as a number, since a few characters could otherwise fill the memory.
- `to_fixed` rounds a tie to the even digit. Dividing a fraction by 0 panics, as it does for an Int.
