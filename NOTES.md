# Notes

## Open questions about the spec
None.

## Rules that always hold
1. A split's shares add up exactly to the total, and each is within its source's range. In steps, each is also a whole multiple of the step size.
2. No other such shares cost less.
3. Every total that the sources can meet gets a split, and so does every multiple within reach in steps.
4. The pooled curve has a cost for every total that the sources can meet, which is what the ordinary split really costs.
5. Listing the sources in another order doesn't change the pooled curve. In steps, it changes neither the whole cost nor the prices, and moves no source's share by more than one step.
6. A curve whose slope ever falls is refused at that point. One that's accepted costs just what was described.
7. The amounts that a curve supplies at a price are those that earn the most at that price.
8. The sum of two curves costs what the two cost together, at every amount that both allow.
9. A charged curve allows the same amounts as the old one, and at each of them costs exactly the old cost plus the charge.
10. Equal numbers are `==`, and so are curves with the same costs, however they were written.
11. No description of a curve, list of sources, total, step size or charge makes the package panic.

## Other rules
- No source switches off, so one whose range starts above 0 always runs. A range has two ends, and includes both.
- Amounts, costs and prices may be negative, as for a battery that charges.
- A gap or an overlap is refused where the earlier piece ends, and a piece that bends down at its own start.
- If a piece has several faults, the first of these is given: a gap or an overlap, a jump in cost, a slope that falls at the join, an end that isn't above its start, and a bend downward. An offer whose amount and price both fall is refused as out of order.
- A pool of no sources meets only a total of 0, at no cost. Two pools are `==` only if they list the same sources in the same order.
- A number's text may leave out the digits on one side of its point, as in ".5", and either side of a ratio may have a sign.
- Text with an exponent beyond 5,000 either way isn't read as a number, since a few characters could otherwise fill the memory. Written digits have no limit, and a million take about 6 s to read.
- `to_fixed` rounds a tie to the even digit.
- Pooling and splitting 100,000 straight sources made from float points takes under 10 s and 1 GB, freely or in steps, even if each is charged or cut short. Only `pool.curve()` may be slow and large for such a fleet, so no other call may need it.
- A split in steps comes at once, even if the ranges hold 10^15 steps. One among 1,000 generators with five-digit terms takes under a second, in steps of 0.1 or 0.000001.
