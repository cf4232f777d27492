// What a pool's sources supply together, at every price.

part of pool

// At this price the supply jumps by `jump`, and its growth for each unit of price changes by
// `bend`.
data SupplyChange { price: Fraction, jump: Fraction = Fraction(0), bend: Fraction = Fraction(0) }

// A load is cheapest when all the sources work to the same price. So the pool's supply at each
// price is the sum of theirs, which one sweep up through the prices finds. Each price at which it
// changes gets two offers: the amount without the tied units, and then with them.
fn total_supply(sources: [Curve]) -> List<Offer> {
  claim is_total_supply(result, sources)

  changes = changes_by_price(sources)
  lows = sources.map(source => source.range().low)
  proof laws.same_sum(values(lows), sources.map(source => source.low()))
  var amount = Fraction.sum(lows)
  proof sweep_starts(changes, sources)
  proof supply_is_in_range(sources, zero())
  first = changes.first() else return List.filled(2, Offer { price: Fraction(0), amount })

  var offers = List<Offer>(), price = first.price, growth = Fraction(0)
  spec var done = 0
  runs = changes.chunks_by(change => change.price)
  for index, tied in runs {
    invariant 0 <= done <= changes.size and runs[index..] == ties_in(changes[done..])
    invariant sweep_is_at(changes, done, price.value())
    invariant amount.value() == supplied(sources, price.value(), done > 0)
    invariant growth.value() == growing(changes, price.value(), done > 0)
    invariant all_clear(sources, offers) and (offers.size == 0) == (done == 0)
    invariant are_supplied(sources, offers) and offers.size % 2 == 0
    invariant if done > 0 {
      offers[0].amount.value() == lowest(sources)
        and offers[offers.size - 1] == Offer { price, amount }
    }

    spec before = Offer { price, amount }
    proof next_run(changes, done, price.value(), runs[index..])
    proof supply_grows_steadily(
      changes,
      sources,
      price.value(),
      done > 0,
      tied[0].price.value(),
      false,
    )
    amount = amount.add(growth.mul(tied[0].price.sub(price)))
    price = tied[0].price
    proof if done > 0 {
      climb_clears(changes, sources, before, Offer { price, amount })
    }

    offers.push(Offer { price, amount })

    (jumps, bends) = (tied.map(change => change.jump), tied.map(change => change.bend))
    proof sweep_jumps(changes, sources, done, values(jumps), values(bends))
    amount = amount.add(Fraction.sum(jumps))
    growth = growth.add(Fraction.sum(bends))
    proof jump_clears(sources, offers[offers.size - 1], Offer { price, amount })
    offers.push(Offer { price, amount })
    spec done += tied.size
  }

  prove done == changes.size and add_up_at(changes, sources, price.value())
  offers
}

fn changes_by_price(sources: [Curve]) -> List<SupplyChange> {
  claim add_up_to_supply(result, sources) and are_in_order(result)

  var changes = List<SupplyChange>()
  for index, source in sources {
    invariant add_up_to_supply(changes, sources[..index])

    own = supply_changes(source)
    proof one_more_source(changes, own, sources[..index + 1])
    changes.append(own)
  }

  spec unsorted = changes
  sort_by_price(edit changes)
  proof changes_may_move(changes, unsorted, sources)
  changes
}

fn sort_by_price(edit changes: List<SupplyChange>) {
  claim is_permutation(changes, old changes) and are_in_order(changes)

  changes.sort_with((a, b) => a.price.is_less_than(b.price))

  // That sort is only proved to work if every comparison is known to return, and one that
  // multiplies big numbers could run out of memory. So an insertion sort follows it, for the
  // proof's sake. It finds nothing to move, and costs one comparison for each change.
  for next in 1..changes.size {
    // The changes before `next` are in order, and none has been lost.
    invariant is_permutation(changes, old changes) and are_in_order_before(changes, next)

    var at = next
    while at > 0 and changes[at].price.is_less_than(changes[at - 1].price) {
      invariant 0 <= at <= next and is_permutation(changes, old changes)
      invariant every late in 0..next + 1 {
        every early in 0..late { late == at or is_no_dearer(changes[early], changes[late]) }
      }

      changes.swap(at - 1, at)
      at -= 1
    }
  }
}

fn supply_changes(source: Curve) -> List<SupplyChange> {
  claim add_up_to_pieces(result, source, source.pieces.size)

  var changes = List<SupplyChange>()
  for index, piece in source.pieces {
    invariant add_up_to_pieces(changes, source, index)

    spec before = changes
    width = piece.end.sub(piece.start)
    start_price = piece.slope_at(piece.start)
    if piece.quadratic.is_zero() {
      changes.push(SupplyChange { price: start_price, jump: width })
    } else {
      end_price = piece.slope_at(piece.end)
      proof piece.bends_as_its_slopes_do()
      proof laws.sign_of_gap(start_price.value(), end_price.value())
      growth = width.div(end_price.sub(start_price))
      changes.push(SupplyChange { price: start_price, bend: growth })
      changes.push(SupplyChange { price: end_price, bend: growth.neg() })
    }

    proof one_more_piece(before, changes[before.size..], source, index)
  }

  changes
}
