// Sharing a load when each source can take any amount in its range.

part of pool

// The shares are in the order of the pool's sources. `price` is the pooled curve's slope at the
// total, and each source would choose its share if it were paid that for each unit.
pub data Split { shares: List<Fraction>, cost: Fraction, price: Fraction }

pub data OutOfRange { total: Fraction, range: Range }

OutOfRange is Shown {
  fn text(self) -> Text {
    "the sources can meet a total from {@range.low} to {@range.high}, but not {@total}"
  }
}

// Returns the cheapest way for the sources to meet this total.
pub fn Pool.split(self, total: Fraction) -> Split fails OutOfRange {
  claim never panics except ["deep recursion"]
  claim terminates
  claim succeeds == is_in_range(total.value(), @sources)

  // A total is only refused if there's no way to meet it.
  claim if fails {
    every shares: List<Rational> { not meets(@sources, shares, total.value()) }
  }

  claim if fails problem {
    problem.total == total
      and problem.range.low.value() == lowest(@sources)
      and problem.range.high.value() == highest(@sources)
  }

  claim if succeeds { meets(@sources, values(result.shares), total.value()) }
  claim if succeeds {
    result.cost.value() == cost_of(@sources, values(result.shares))
  }

  // No shift between the sources, small or large, lowers the cost.
  claim if succeeds {
    every other: List<Rational> {
      if meets(@sources, other, total.value()) {
        result.cost.value().at_most(cost_of(@sources, other))
      }
    }
  }

  claim if succeeds {
    every index, source in @sources {
      source.earns_most(result.shares[index].value(), result.price.value())
    }
  }

  claim if succeeds {
    values(result.shares) == fair_shares(@sources, total.value(), result.price.value())
  }

  // A split never makes the whole pooled curve, but has its cost and its slope.
  claim if succeeds and @curve() returns pooled {
    result.cost.value() == pooled.cost(total.value())
      and result.price.value() == pooled.slope(total.value())
      and pooled.is_marginal_cost(total.value(), result.price.value())
  }

  prove every other: List<Rational> {
    if meets(@sources, other, total.value()) { is_in_range(total.value(), @sources) }
  } by {
    met_total_is_in_range(@sources, other, total.value())
  }

  stretch = @stretch_at(total) else fail OutOfRange { total, range: @range() }
  price = stretch.price
  proof stretch_is_pooled(stretch, self, total.value())
  supplies = @sources.map(source => source.supply_at(price))
  proof ranges_add_up(supplies, @sources, price.value())
  shares = share_out(supplies, total)

  proof are_fair_shares(values(shares), @sources, total.value(), price.value())

  // Each source is at its best at one price, which is what makes the split the cheapest.
  prove all_earn_most(@sources, values(shares), price.value())
  proof one_price_is_cheapest(@sources, values(shares), price.value())
  Split { shares, cost: @cost_along(stretch, total), price }
}

// Picks an amount from each range so that they add up to the total. Each is the same part of the
// way through its range, so that the order favors nobody.
fn share_out(ranges: [Range], total: Fraction) -> List<Fraction> {
  spec low_sum = sum_of(lows_of(ranges))
  spec high_sum = sum_of(highs_of(ranges))

  proved require every range in ranges { range.low.value().at_most(range.high.value()) }
  proved require low_sum.at_most(total.value()) and total.value().at_most(high_sum)

  claim is_shared_out(ranges, values(result), total.value())
  claim every index, range in ranges {
    result[index].value() == part_way(
      range.low.value(),
      range.high.value(),
      part_reaching(low_sum, high_sum, total.value()),
    )
  }

  lows = ranges.map(range => range.low)
  widths = ranges.map(range => range.high.sub(range.low))
  spec highs = ranges.map(range => range.high)
  proof laws.same_sum(values(lows), lows_of(ranges))
  proof laws.same_sum(values(highs), highs_of(ranges))
  proof widths_add_up(values(lows), values(highs), values(widths), ranges.size)

  // Without a tie, the amounts may be very long numbers, and there's no need to add them up.
  room = Fraction.sum(widths)
  part = if room.is_zero() { Fraction(0) } else { total.sub(Fraction.sum(lows)).div(room) }
  shares = ranges.map(range => range.low.add(part.mul(range.high.sub(range.low))))
  proof part_reaches_total(low_sum, high_sum, total.value(), part.value())
  proof equal_parts_share_out(ranges, values(lows), values(highs), values(shares), part.value())
  shares
}
