// Why a split adds up, and why no other is cheaper.

part of pool

spec fn is_shared_out(ranges: [Range], shares: [Rational], total: Rational) -> Bool {
  shares.size == ranges.size
    and sum_of(shares) == total
    and every index, range in ranges { range.covers(shares[index]) }
}

spec fn lows_of(ranges: [Range]) -> [Rational] { ranges.map(range => range.low.value()) }

spec fn highs_of(ranges: [Range]) -> [Rational] { ranges.map(range => range.high.value()) }

proof fn ranges_add_up(ranges: [Range], sources: [Curve], price: Rational) {
  require ranges.size == sources.size
  require every index, source in sources {
    ranges[index].low.value() == source.supplied(price, false)
      and ranges[index].high.value() == source.supplied(price, true)
  }

  claim sum_of(lows_of(ranges)) == supplied(sources, price, false)
  claim sum_of(highs_of(ranges)) == supplied(sources, price, true)

  laws.same_sum(highs_of(ranges), sources.map(source => source.supplied(price, true)))
}

proof fn are_fair_shares(shares: [Rational], sources: [Curve], total: Rational, price: Rational) {
  spec part = part_reaching(supplied(sources, price, false), supplied(sources, price, true), total)

  require shares.size == sources.size
  require every index, source in sources { shares[index] == share_of(source, price, part) }

  claim shares == fair_shares(sources, total, price)

  fair = fair_shares(sources, total, price)
  prove fair.size == shares.size and every index in 0..shares.size { shares[index] == fair[index] }
}

proof fn met_total_is_in_range(sources: [Curve], shares: [Rational], total: Rational) {
  require meets(sources, shares, total)
  claim is_in_range(total, sources)

  laws.sums_are_in_order(sources.map(source => source.low()), shares)
  laws.sums_are_in_order(shares, sources.map(source => source.high()))
}

spec fn is_proper(part: Rational) -> Bool { 0 <= part.top <= part.bottom }

proof fn widths_add_up(lows: [Rational], highs: [Rational], widths: [Rational], count: Int) {
  require 0 <= count <= widths.size, lows.size == widths.size, highs.size == widths.size
  require every index in 0..widths.size { widths[index] == highs[index].minus(lows[index]) }
  decreases count
  claim sum_of_first(count, widths) == sum_of_first(count, highs).minus(sum_of_first(count, lows))

  if count > 0 {
    last = count - 1
    widths_add_up(lows, highs, widths, last)
    laws.differences_regroup(
      sum_of_first(last, highs),
      sum_of_first(last, lows),
      highs[last],
      lows[last],
    )
  }
}

proof fn part_reaches_total(least: Rational, most: Rational, total: Rational, part: Rational) {
  require least.at_most(total), total.at_most(most)
  require if most.minus(least) == zero() {
    part == zero()
  } else {
    part.times(most.minus(least)) == total.minus(least)
  }

  claim is_proper(part) and part_way(least, most, part) == total

  laws.sign_of_gap(least, total)
  laws.subtracting_keeps_order(least, total, most)
  laws.difference_adds_back(total, least)
  laws.takes_part_of_any(part, most.minus(least))
}

proof fn part_way_is_between(low: Rational, high: Rational, part: Rational) {
  require low.at_most(high), is_proper(part)
  claim low.at_most(part_way(low, high, part)) and part_way(low, high, part).at_most(high)

  width = high.minus(low)
  laws.takes_part_of_any(part, width)
  laws.adding_zero_changes_nothing(low)

  // The part that's added is at least nothing, and at most the whole width.
  laws.adding_keeps_order(low, zero(), part.times(width))
  laws.adding_keeps_order(low, part.times(width), width)
  laws.difference_adds_back(high, low)
}

proof fn equal_parts_add_up(
  lows: [Rational],
  highs: [Rational],
  shares: [Rational],
  part: Rational,
  count: Int,
) {
  require 0 <= count <= shares.size, lows.size == shares.size, highs.size == shares.size
  require every index in 0..shares.size {
    shares[index] == part_way(lows[index], highs[index], part)
  }

  decreases count
  claim sum_of_first(count, shares)
    == part_way(sum_of_first(count, lows), sum_of_first(count, highs), part)

  if count == 0 {
    laws.times_zero_is_zero(part)
  } else {
    equal_parts_add_up(lows, highs, shares, part, count - 1)
    (least, most) = (sum_of_first(count - 1, lows), sum_of_first(count - 1, highs))
    (low, high) = (lows[count - 1], highs[count - 1])
    laws.sums_regroup(least, part.times(most.minus(least)), low, part.times(high.minus(low)))
    laws.products_distribute(part, most.minus(least), high.minus(low))
    laws.differences_regroup(most, least, high, low)
  }
}

proof fn equal_parts_share_out(
  ranges: [Range],
  lows: [Rational],
  highs: [Rational],
  shares: [Rational],
  part: Rational,
) {
  require is_proper(part),
    lows.size == ranges.size,
    highs.size == ranges.size,
    shares.size == ranges.size
  require every index, range in ranges {
    lows[index] == range.low.value()
      and highs[index] == range.high.value()
      and lows[index].at_most(highs[index])
      and shares[index] == part_way(lows[index], highs[index], part)
  }

  claim is_shared_out(ranges, shares, part_way(sum_of(lows), sum_of(highs), part))

  equal_parts_add_up(lows, highs, shares, part, shares.size)
  prove every index in 0..ranges.size { ranges[index].covers(shares[index]) } by {
    part_way_is_between(lows[index], highs[index], part)
  }
}

spec fn all_earn_most(sources: [Curve], shares: [Rational], price: Rational) -> Bool {
  shares.size == sources.size
    and every index, source in sources { source.earns_most(shares[index], price) }
}

spec fn profit_of_first(
  sources: [Curve],
  count: Int,
  shares: [Rational],
  price: Rational,
) -> Rational {
  require shares.size == sources.size, 0 <= count <= shares.size

  price.times(sum_of_first(count, shares)).minus(sum_of_first(count, costs(sources, shares)))
}

proof fn profit_adds_up(sources: [Curve], count: Int, shares: [Rational], price: Rational) {
  require shares.size == sources.size, 0 <= count < shares.size
  claim profit_of_first(sources, count + 1, shares, price)
    == profit_of_first(sources, count, shares, price)
      .plus(sources[count].profit(shares[count], price))

  amount = sum_of_first(count, shares)
  cost = sum_of_first(count, costs(sources, shares))
  laws.products_distribute(price, amount, shares[count])
  laws.differences_regroup(
    price.times(amount),
    cost,
    price.times(shares[count]),
    costs(sources, shares)[count],
  )
}

proof fn earn_most_together(
  sources: [Curve],
  count: Int,
  shares: [Rational],
  other: [Rational],
  price: Rational,
) {
  require all_earn_most(sources, shares, price), meets(sources, other, sum_of(other))
  require 0 <= count <= shares.size
  decreases count
  claim profit_of_first(sources, count, other, price)
    .at_most(profit_of_first(sources, count, shares, price))

  if count > 0 {
    last = count - 1
    earn_most_together(sources, last, shares, other, price)
    profit_adds_up(sources, last, shares, price)
    profit_adds_up(sources, last, other, price)
    laws.sums_keep_order(
      profit_of_first(sources, last, other, price),
      profit_of_first(sources, last, shares, price),
      sources[last].profit(other[last], price),
      sources[last].profit(shares[last], price),
    )
  }
}

// Every split of the same total is paid the same, so the one that earns the most costs the least.
proof fn costs_no_less(sources: [Curve], shares: [Rational], other: [Rational], price: Rational) {
  require all_earn_most(sources, shares, price), meets(sources, other, sum_of(shares))
  claim cost_of(sources, shares).at_most(cost_of(sources, other))

  earn_most_together(sources, shares.size, shares, other, price)
  pay = price.times(sum_of(shares))
  laws.taking_more_leaves_less(pay, cost_of(sources, shares), cost_of(sources, other))
}

proof fn one_price_is_cheapest(sources: [Curve], shares: [Rational], price: Rational) {
  require all_earn_most(sources, shares, price)
  claim every other: List<Rational> {
    if meets(sources, other, sum_of(shares)) {
      cost_of(sources, shares).at_most(cost_of(sources, other))
    }
  } by {
    costs_no_less(sources, shares, other, price)
  }
}
