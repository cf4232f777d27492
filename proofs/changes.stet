// Why the changes in supply add up to what the sources supply.

part of pool

spec fn SupplyChange.adds(self, price: Rational, takes_ties: Bool) -> Rational {
  if not is_paying(@price.value(), price, takes_ties) { return zero() }
  @jump.value().plus(@bend.value().times(price.minus(@price.value())))
}

spec fn added(changes: [SupplyChange], price: Rational, takes_ties: Bool) -> Rational {
  sum_of(changes.map(change => change.adds(price, takes_ties)))
}

spec fn have_passed(changes: [SupplyChange], price: Rational) -> Bool {
  every change in changes { change.price.value().at_most(price) }
}

inline spec fn is_no_dearer(a: SupplyChange, b: SupplyChange) -> Bool {
  a.price.value().at_most(b.price.value())
}

spec fn are_in_order_before(changes: [SupplyChange], end: Int) -> Bool {
  every late in 0..min(end, changes.size) {
    every early in 0..late { is_no_dearer(changes[early], changes[late]) }
  }
}

inline spec fn are_in_order(changes: [SupplyChange]) -> Bool {
  are_in_order_before(changes, changes.size)
}

// The last change is at the last of these pieces' slopes.
spec fn add_up_to_pieces(changes: [SupplyChange], source: Curve, count: Int) -> Bool {
  require 0 <= count <= source.pieces.size

  (every price: Rational {
    every takes_ties: Bool {
      source.supplied_by_first(count, price, takes_ties)
        == source.low().plus(added(changes, price, takes_ties))
    }
  })
    and if count > 0 {
      last = source.pieces[count - 1]
      changes.size > 0 and changes[changes.size - 1].price.value() == last.slope(last.end.value())
    }
}

// Once every change has passed, the sources have nothing more to give.
spec fn add_up_to_supply(changes: [SupplyChange], sources: [Curve]) -> Bool {
  opaque
  every price: Rational { add_up_at(changes, sources, price) }
}

spec fn add_up_at(changes: [SupplyChange], sources: [Curve], price: Rational) -> Bool {
  supplied(sources, price, false) == lowest(sources).plus(added(changes, price, false))
    and supplied(sources, price, true) == lowest(sources).plus(added(changes, price, true))
    and if have_passed(changes, price) { supplied(sources, price, true) == highest(sources) }
}

spec fn are_changes_of(changes: [SupplyChange], piece: Piece) -> Bool {
  width = piece.end.value().minus(piece.start.value())
  (first, last) = (piece.slope(piece.start.value()), piece.slope(piece.end.value()))
  growth = width.divided_by(last.minus(first))
  if piece.quadratic.value() == zero() {
    changes.size == 1 and changes[0].is_at(first, width, zero())
  } else {
    changes.size == 2
      and changes[0].is_at(first, zero(), growth)
      and changes[1].is_at(last, zero(), zero().minus(growth))
  }
}

inline spec fn SupplyChange.is_at(self, price: Rational, jump: Rational, bend: Rational) -> Bool {
  @price.value() == price and @jump.value() == jump and @bend.value() == bend
}

proof fn added_joins(a: [SupplyChange], b: [SupplyChange], price: Rational, takes_ties: Bool) {
  claim added(a + b, price, takes_ties)
    == added(a, price, takes_ties).plus(added(b, price, takes_ties))

  map_join(a, b, change => change.adds(price, takes_ties))
  laws.sums_join(
    a.map(change => change.adds(price, takes_ties)),
    b.map(change => change.adds(price, takes_ties)),
  )
}

proof fn added_by_few(changes: [SupplyChange], price: Rational, takes_ties: Bool) {
  require 1 <= changes.size <= 2

  spec first = zero().plus(changes[0].adds(price, takes_ties))

  claim added(changes, price, takes_ties)
    == if changes.size == 1 { first } else { first.plus(changes[1].adds(price, takes_ties)) }

  // Without these steps, the search takes a long time.
  terms = changes.map(change => change.adds(price, takes_ties))
  prove sum_of_first(0, terms) == zero() and terms[0] == changes[0].adds(price, takes_ties)
  prove sum_of_first(1, terms) == first
  prove if changes.size == 2 { sum_of_first(2, terms) == first.plus(terms[1]) }
}

proof fn straight_piece_jumps(
  change: SupplyChange,
  piece: Piece,
  price: Rational,
  takes_ties: Bool,
) {
  spec (start, end) = (piece.start.value(), piece.end.value())

  require piece.quadratic.value() == zero(), start.at_most(end)
  require change.is_at(piece.slope(start), end.minus(start), zero())

  claim zero()
    .plus(change.adds(price, takes_ties))
    .equals(piece.supplied(price, takes_ties).minus(start))

  piece.is_convex_between(price, start, end)
  laws.as_integers([price, piece.slope(start)], [start, end], [])
}

// While the price is between its slopes, a bent piece's supply grows at a steady rate.
proof fn bent_piece_grows(piece: Piece, growth: Rational, x: Rational) {
  spec (start, end) = (piece.start.value(), piece.end.value())

  require piece.slope(start).below(piece.slope(end))
  require growth.times(piece.slope(end).minus(piece.slope(start))) == end.minus(start)

  claim growth.times(piece.slope(x).minus(piece.slope(start))) == x.minus(start)

  piece.slopes_are_in_proportion(x)
  laws.rate_holds_throughout(
    growth,
    start,
    x,
    end,
    piece.slope(start),
    piece.slope(x),
    piece.slope(end),
  )
}

proof fn bends_cancel(rate: Rational, first: Rational, last: Rational, x: Rational) {
  claim rate.times(x.minus(first))
    .plus(zero().minus(rate).times(x.minus(last)))
    .equals(rate.times(last.minus(first)))

  laws.as_integers([rate, first, last, x], [], [])
}

proof fn bent_piece_bends(
  on: SupplyChange,
  off: SupplyChange,
  piece: Piece,
  price: Rational,
  takes_ties: Bool,
) {
  spec (start, end) = (piece.start.value(), piece.end.value())
  spec (first, last) = (piece.slope(start), piece.slope(end))
  spec growth = end.minus(start).divided_by(last.minus(first))

  require zero().below(piece.quadratic.value()), start.below(end)
  require on.is_at(first, zero(), growth), off.is_at(last, zero(), zero().minus(growth))

  claim zero()
    .plus(on.adds(price, takes_ties))
    .plus(off.adds(price, takes_ties))
    .equals(piece.supplied(price, takes_ties).minus(start))

  x = piece.supplied(price, takes_ties)
  piece.bends_as_its_slopes_do()
  laws.sign_of_gap(first, last)
  piece.supplies_within(price, takes_ties)
  bent_piece_grows(piece, growth, x)
  (rise, fall) = (growth.times(price.minus(first)), zero().minus(growth).times(price.minus(last)))
  bends_cancel(growth, first, last, price)
  prove on.adds(price, takes_ties)
    == if is_paying(first, price, takes_ties) { zero().plus(rise) } else { zero() }
  prove off.adds(price, takes_ties)
    == if is_paying(last, price, takes_ties) { zero().plus(fall) } else { zero() }
  laws.adding_zero_changes_nothing(rise)
  laws.adding_zero_changes_nothing(fall)
  laws.adding_zero_changes_nothing(zero())
  laws.minus_itself_is_zero(start)
  if is_paying(last, price, takes_ties) {
    prove x == end and is_paying(first, price, takes_ties)
  } else if not is_paying(first, price, takes_ties) {
    prove x == start
  }
}

proof fn one_more_piece(before: [SupplyChange], own: [SupplyChange], source: Curve, index: Int) {
  require 0 <= index < source.pieces.size, add_up_to_pieces(before, source, index)
  require are_changes_of(own, source.pieces[index])
  claim add_up_to_pieces(before + own, source, index + 1)

  piece = source.pieces[index]
  source.piece_is_convex(index)
  piece.is_convex_between(zero(), piece.start.value(), piece.end.value())
  prove every price: Rational {
    every takes_ties: Bool {
      source.supplied_by_first(index + 1, price, takes_ties)
        == source.low().plus(added(before + own, price, takes_ties))
    }
  } by {
    if own.size == 1 {
      straight_piece_jumps(own[0], piece, price, takes_ties)
    } else {
      bent_piece_bends(own[0], own[1], piece, price, takes_ties)
    }

    added_by_few(own, price, takes_ties)
    prove added(own, price, takes_ties)
      == piece.supplied(price, takes_ties).minus(piece.start.value())
    added_joins(before, own, price, takes_ties)
    laws.sums_swap(source.low(), added(before, price, takes_ties), added(own, price, takes_ties))
  }
}

proof fn last_source_adds(sources: [Curve], term: fn(Curve) -> Rational) {
  require sources.size > 0

  spec last = sources.size - 1

  claim sum_of(sources.map(term)) == sum_of(sources[..last].map(term)).plus(term(sources[last]))

  laws.last_term_adds(sources.map(term))
}

proof fn one_more_source(before: [SupplyChange], own: [SupplyChange], sources: [Curve]) {
  require sources.size > 0

  spec rest = sources[..sources.size - 1]
  spec last = sources[sources.size - 1]

  require add_up_to_supply(before, rest), add_up_to_pieces(own, last, last.pieces.size)

  claim add_up_to_supply(before + own, sources)

  last_source_adds(sources, source => source.low())
  last_source_adds(sources, source => source.high())
  prove every price: Rational { add_up_at(before + own, sources, price) } by {
    prove add_up_at(before, rest, price)
    prove every takes_ties: Bool {
      supplied(sources, price, takes_ties)
        == lowest(sources).plus(added(before + own, price, takes_ties))
    } by {
      last_source_adds(sources, source => source.supplied(price, takes_ties))
      added_joins(before, own, price, takes_ties)
      laws.sums_regroup(
        lowest(rest),
        added(before, price, takes_ties),
        last.low(),
        added(own, price, takes_ties),
      )
    }

    if have_passed(before + own, price) {
      prove have_passed(before, price) and have_passed(own, price)
      last.supplies_all_at(price)
      last_source_adds(sources, source => source.supplied(price, true))
    }
  }
}

proof fn added_ignores_order(
  a: [SupplyChange],
  b: [SupplyChange],
  price: Rational,
  takes_ties: Bool,
) {
  require is_permutation(a, b)
  claim added(a, price, takes_ties) == added(b, price, takes_ties)

  permutation_map(a, b, change => change.adds(price, takes_ties))
  laws.sum_ignores_order(
    a.map(change => change.adds(price, takes_ties)),
    b.map(change => change.adds(price, takes_ties)),
  )
}

proof fn changes_may_move(moved: [SupplyChange], changes: [SupplyChange], sources: [Curve]) {
  require is_permutation(moved, changes), add_up_to_supply(changes, sources)
  claim add_up_to_supply(moved, sources)

  prove every price: Rational { add_up_at(moved, sources, price) } by {
    prove add_up_at(changes, sources, price)
    added_ignores_order(moved, changes, price, false)
  }
}
