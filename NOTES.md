# Notes

## Open questions about the spec
None.

## Rules that always hold
1. The shares add up exactly to the total that I asked for, and no source gets an amount outside its range.
2. No way of shifting the load between the sources is cheaper than the ordinary split that I'm given.
3. The pooled curve's cost for a total is what that split really costs, and every total that the sources can meet has one.
4. Pooling gives the same curve in any order.
5. A curve whose slope ever falls is refused at that point. One that's accepted costs just what I described.
6. The amounts that a curve supplies at a price are those that earn the most at that price.
7. The sum of two curves costs what the two cost together, at every amount that both allow.
8. Equal numbers are `==`, and so are curves with the same costs, however they were written.
9. No description of a curve, list of sources, total, step size or charge makes the package panic.
10. In a split in steps, the shares are whole multiples of the step size, each within its source's range, and add up exactly to my total.
11. No other such shares cost less, and every multiple within reach gets a split.
12. Listing the sources in another order changes neither the whole cost nor the prices of a split in steps, and moves no source's share by more than one step.
13. A charged curve allows the same amounts as the old one, and at each of them costs exactly the old cost plus the charge.

## Other rules
- In the ordinary split, amounts divide freely, and tied sources each take the same part of the stretch over which they're tied.
- No source switches off, so one whose range starts above 0 always runs. A range has two ends, and includes both.
- There's no tolerance for a float's rounding. So points on the line `0.1 * x`, worked out in floats, are refused at 3, where the cost is 0.30000000000000004.
- Pooling and splitting 100,000 straight sources made from float points takes under 10 s and 1 GB, freely or in steps, even if each is charged or cut short. Only `pool.curve()` may be slow and large for such a fleet, so no other call may need it.
- Nothing is rounded to make pooling quicker, and reading has no limit on digits. A million take about 6 s.
- Amounts, costs and prices may be negative, as for a battery that charges.
- A piece that bends down is refused at its start, where its slope begins to fall.
- A gap or an overlap is refused where the earlier piece ends.
- A piece may have no width only if it's the whole curve. Points need rising amounts, but offers may repeat an amount or a price.
- If an offer's amount and price both fall, it's refused as out of order.
- At a curve's lowest amount, the slope is the one after it. So that's an ordinary split's price at the lowest total.
- A curve of just one amount has a slope of 0, so that's the price of an ordinary split in which no source has a choice.
- A pool of no sources meets only a total of 0, at no cost.
- A float is taken as the decimal that it prints as, so 0.1 is exactly 1/10.
- Text with an exponent beyond 5,000 either way isn't read as a number, since a few characters could otherwise fill the memory.
- `to_fixed` rounds a tie to the even digit. Dividing a fraction by 0 panics, as it does for an Int.

### In steps
- One step size, any exact number above 0, serves all the sources. Each may take the multiples of it, counted from 0, that lie in its range. A pooled curve is one source like any other.
- A step's price is the cost that it adds, divided by its size. A split's last price is what one step less would save and its next price what one more would add, each divided by the step size. The lowest total has no last price, and the highest no next price.
- Each source takes all its steps that are priced below the last price. The rest are shared in proportion to how many each has at exactly that price: whole parts first, then one each by the largest fractional part, and among equal ones to the source listed first.
- A curve supplies the lowest and highest of its allowed multiples that earn the most at a price.
- The first refusal that applies is given: a step size that isn't above 0, the first source with no multiple, a total out of reach, a total that isn't a multiple. Reach and supply only have the first two.
- Ranges may hold 10^15 steps, and the answer still comes at once. A pool of 1,000 generators with five-digit terms splits in under a second, in steps of 0.1 or 0.000001.

### Charges
- A charge is a rate, which may be negative, on a band from a start to an end. An amount pays the rate on the part of the band that lies between 0 and it, even outside the curve's range. Below 0 the sign turns over, and 0 is never charged.
- A rate of 0, or a band that ends where it starts, changes nothing. A band that ends below its start is refused as out of order at its start, whatever the rate.
- A charge that would make the slope fall is refused at that edge of its band. Its drop in slope is allowed at or beyond an end of the range, and at a corner where the curve's own slope rises by at least as much.
- Each charge is judged on the curve that it's put on, and no call takes several tiers. So for rising tiers, such as 2 from 60 to 80 and 3 from 80 on, put the highest tier on first.
