// The terms that the claims about curves are written in. Nothing here is compiled.

part of curve

internal inline spec fn Curve.low(self) -> Rational { @pieces[0].start.value() }

internal inline spec fn Curve.high(self) -> Rational { @pieces[@pieces.size - 1].end.value() }

internal spec fn Curve.allows(self, x: Rational) -> Bool {
  @low().at_most(x) and x.at_most(@high())
}

// The curve allows amounts on both sides of x.
spec fn Curve.crosses(self, x: Rational) -> Bool { @low().below(x) and x.below(@high()) }

internal spec fn Curve.cost(self, x: Rational) -> Rational {
  opaque
  @pieces[piece_at(@pieces, x)].cost(x)
}

internal spec fn Curve.slope(self, x: Rational) -> Rational {
  opaque
  @pieces[piece_at(@pieces, x)].slope(x)
}

// The slope at a corner is the one before it, so a piece only gives the slope at its own start if
// nothing comes before.
spec fn Curve.takes_slope_from(self, piece: Piece, x: Rational) -> Bool {
  piece.covers(x) and (piece.start.value().below(x) or x == @low())
}

internal spec fn Curve.profit(self, x: Rational, price: Rational) -> Rational {
  price.times(x).minus(@cost(x))
}

// The curve allows x, and no amount that it allows earns more at this price.
internal spec fn Curve.earns_most(self, x: Rational, price: Rational) -> Bool {
  @allows(x) and every y: Rational {
    if @allows(y) { @profit(y, price).at_most(@profit(x, price)) }
  }
}

// Each piece adds the part of it that's worth making. That comes to the highest amount that earns
// the most if ties are taken, and otherwise the lowest.
internal spec fn Curve.supplied(self, price: Rational, takes_ties: Bool) -> Rational {
  opaque
  @supplied_by_first(@pieces.size, price, takes_ties)
}

internal spec fn Curve.supplied_by_first(
  self,
  count: Int,
  price: Rational,
  takes_ties: Bool,
) -> Rational {
  require 0 <= count <= @pieces.size
  decreases count

  if count == 0 { return @low() }
  piece = @pieces[count - 1]
  @supplied_by_first(count - 1, price, takes_ties)
    .plus(piece.supplied(price, takes_ties).minus(piece.start.value()))
}

// What a slope means, from the costs alone. It's the lowest price at which x earns the most. The
// lowest amount has no such price, and takes the highest.
internal spec fn Curve.is_marginal_cost(self, x: Rational, slope: Rational) -> Bool {
  @earns_most(x, slope)
    and if @low().below(x) {
      every price: Rational {
        if @earns_most(x, price) { slope.at_most(price) }
      }
    } else if x.below(@high()) {
      every price: Rational {
        if @earns_most(x, price) { price.at_most(slope) }
      }
    } else {
      slope == zero()
    }
}

internal inline spec fn Range.covers(self, x: Rational) -> Bool {
  @low.value().at_most(x) and x.at_most(@high.value())
}

// The first piece that reaches x.
spec fn piece_at(pieces: [Piece], x: Rational) -> Int {
  pieces.find_where(piece => x.at_most(piece.end.value())) else pieces.size - 1
}

// The curve has the range of these pieces, and all along each of them it has that piece's cost and
// slope.
spec fn Curve.follows(self, pieces: [Piece]) -> Bool {
  pieces.size > 0
    and @pieces[0].start.value() == pieces[0].start.value()
    and @pieces[@pieces.size - 1].end.value() == pieces[pieces.size - 1].end.value()
    and every piece in pieces {
      every x: Rational {
        if piece.covers(x) { @agrees_with(piece, x) }
      }
    }
}

inline spec fn Curve.agrees_with(self, piece: Piece, x: Rational) -> Bool {
  @cost(x) == piece.cost(x)
    and if @low().below(@high()) and @takes_slope_from(piece, x) { @slope(x) == piece.slope(x) }
}

internal spec fn Curve.costs_the_same_as(self, other: Curve) -> Bool {
  every x: Rational {
    @allows(x) == other.allows(x) and if @allows(x) { @cost(x) == other.cost(x) }
  }
}

spec fn adds_up_at(sum: Curve, left: Curve, right: Curve, x: Rational) -> Bool {
  sum.allows(x) == (left.allows(x) and right.allows(x))
    and if sum.allows(x) { sum.cost(x) == left.cost(x).plus(right.cost(x)) }
}

// The pieces join up, and the slope never falls, within a piece or at a corner.
spec fn is_convex(pieces: [Piece]) -> Bool {
  pieces.size > 0
    and (every piece in pieces {
      piece.start.value().at_most(piece.end.value()) and bends_up(piece)
    })
    and every index in 1..pieces.size { continues(pieces[index - 1], pieces[index]) }
}

spec fn bends_up(piece: Piece) -> Bool { zero().at_most(piece.quadratic.value()) }

spec fn continues(before: Piece, after: Piece) -> Bool {
  join = before.end.value()
  after.start.value() == join
    and after.cost(join) == before.cost(join)
    and before.slope(join).at_most(after.slope(join))
}

// There's no shorter list of pieces with the same costs, and a single amount has a constant cost.
spec fn is_merged(pieces: [Piece]) -> Bool {
  if is_one_amount(pieces) {
    pieces[0].linear.value() == zero() and pieces[0].quadratic.value() == zero()
  } else {
    all_have_width(pieces) and neighbors_differ(pieces)
  }
}

spec fn all_have_width(pieces: [Piece]) -> Bool {
  every piece in pieces { piece.start.value().below(piece.end.value()) }
}

spec fn neighbors_differ(pieces: [Piece]) -> Bool {
  every index in 1..pieces.size { not pieces[index - 1].shares_formula(pieces[index]) }
}

// What a description needs in order to be accepted.

spec fn is_one_amount(pieces: [Piece]) -> Bool {
  pieces.size == 1 and pieces[0].start.value() == pieces[0].end.value()
}

spec fn is_sound(pieces: [Piece], index: Int) -> Bool {
  require 0 <= index < pieces.size

  piece = pieces[index]
  piece.start.value().below(piece.end.value())
    and bends_up(piece)
    and (index == 0 or continues(pieces[index - 1], piece))
}

spec fn is_sound_before(pieces: [Piece], end: Int) -> Bool {
  require end <= pieces.size

  every index in 0..end { is_sound(pieces, index) }
}

// The refusal names something that's really wrong with this piece, and the amount where it is.
spec fn is_fault(refusal: Refusal, pieces: [Piece], index: Int) -> Bool {
  require 0 <= index < pieces.size

  piece = pieces[index]
  start = piece.start.value()
  match refusal {
    :empty => false
    :gap_or_overlap(at) => index > 0 and at == pieces[index - 1].end and at.value() != start
    :out_of_order(at) => at.value() == start and piece.end.value().at_most(start)
    :cost_jumps(at) =>
      at.value() == start and index > 0 and piece.cost(start) != pieces[index - 1].cost(start)
    :slope_falls(at) => at.value() == start
      and (not bends_up(piece)
        or (index > 0 and piece.slope(start).below(pieces[index - 1].slope(start))))
  }
}

// What points need in order to be accepted, and the curve that they describe.

// The slope of the line to this point from the one before it.
spec fn chord_slope(points: [Point], index: Int) -> Rational {
  require 0 < index < points.size

  (before, after) = (points[index - 1], points[index])
  after.cost.value()
    .minus(before.cost.value())
    .divided_by(after.amount.value().minus(before.amount.value()))
}

spec fn amount_rises_to(points: [Point], index: Int) -> Bool {
  require 0 < index < points.size

  points[index - 1].amount.value().below(points[index].amount.value())
}

spec fn slope_falls_before(points: [Point], index: Int) -> Bool {
  require 0 < index < points.size

  index > 1 and chord_slope(points, index).below(chord_slope(points, index - 1))
}

spec fn points_are_sound_before(points: [Point], end: Int) -> Bool {
  require end <= points.size

  every index in 1..end {
    amount_rises_to(points, index) and not slope_falls_before(points, index)
  }
}

spec fn is_fault_of_point(refusal: Refusal, points: [Point], index: Int) -> Bool {
  require 0 < index < points.size

  match refusal {
    :out_of_order(at) => at == points[index - 1].amount and not amount_rises_to(points, index)
    :slope_falls(at) => at == points[index - 1].amount
      and amount_rises_to(points, index)
      and slope_falls_before(points, index)
    :empty | :gap_or_overlap(_) | :cost_jumps(_) => false
  }
}

// The curve runs from the first point to the last, through each one, and straight between them.
spec fn Curve.joins(self, points: [Point]) -> Bool {
  points.size > 0
    and @low() == points[0].amount.value()
    and @high() == points[points.size - 1].amount.value()
    and (every point in points { @cost(point.amount.value()) == point.cost.value() })
    and every index in 1..points.size { @is_straight_to(points, index) }
}

spec fn Curve.is_straight_to(self, points: [Point], index: Int) -> Bool {
  require 0 < index < points.size

  (start, cost) = (points[index - 1].amount.value(), points[index - 1].cost.value())
  every x: Rational {
    if start.at_most(x) and x.at_most(points[index].amount.value()) {
      @cost(x) == cost.plus(x.minus(start).times(chord_slope(points, index)))
    }
  }
}

// What offers need in order to be accepted, and the curve that they describe.

internal spec fn Offer.leads_to(self, next: Offer) -> Bool {
  @amount.value().at_most(next.amount.value()) and @price.value().at_most(next.price.value())
}

internal spec fn offers_rise_before(offers: [Offer], end: Int) -> Bool {
  require end <= offers.size

  every index in 1..end { offers[index - 1].leads_to(offers[index]) }
}

spec fn is_fault_of_offer(refusal: Refusal, before: Offer, after: Offer) -> Bool {
  match refusal {
    :out_of_order(at) => at == before.amount and after.amount.value().below(at.value())
    :slope_falls(at) => at == before.amount and after.price.value().below(before.price.value())
    :empty | :gap_or_overlap(_) | :cost_jumps(_) => false
  }
}

// The amount rises from this offer to the next, and x is on the way.
internal spec fn Offer.passes(self, next: Offer, x: Rational) -> Bool {
  @amount.value().below(next.amount.value())
    and @amount.value().at_most(x)
    and x.at_most(next.amount.value())
}

// The price at x on the straight line from this offer to the next.
internal spec fn Offer.price_toward(self, next: Offer, x: Rational) -> Rational {
  opaque

  climb =
    next.price.value().minus(@price.value()).divided_by(next.amount.value().minus(@amount.value()))
  @price.value().plus(x.minus(@amount.value()).times(climb))
}

// The curve runs from the first offer's amount to the last's. Its slope is on the line through the
// offers, and its cost grows by the area under that line.
internal spec fn Curve.has_offers(self, offers: [Offer]) -> Bool {
  offers.size > 0
    and offers_rise_before(offers, offers.size)
    and @low() == offers[0].amount.value()
    and @high() == offers[offers.size - 1].amount.value()
    and every index in 1..offers.size { @runs_between(offers[index - 1], offers[index]) }
}

spec fn Curve.would_make(self, offer: Offer) -> Bool {
  @earns_most(offer.amount.value(), offer.price.value())
}

internal spec fn Curve.runs_between(self, before: Offer, after: Offer) -> Bool {
  opaque
  every x: Rational {
    if before.passes(after, x) { @is_on_line(before, after, x) }
  }
}

internal spec fn Curve.is_on_line(self, before: Offer, after: Offer, x: Rational) -> Bool {
  (start, price) = (before.amount.value(), before.price_toward(after, x))
  area = x.minus(start).times(laws.halfway(before.price.value(), price))
  @cost(x) == @cost(start).plus(area) and if start.below(x) or x == @low() { @slope(x) == price }
}

// What a charge costs, and when a curve can't take it.

spec fn Charge.is_in_order(self) -> Bool { @start.value().at_most(@end.value()) }

// How much of the band lies between two amounts.
spec fn Charge.width_between(self, low: Rational, high: Rational) -> Rational {
  (first, last) = (low.max(@start.value()), high.min(@end.value()))
  if first.below(last) { last.minus(first) } else { zero() }
}

// The units of x that lie in the band. Below 0, they count as negative.
spec fn Charge.units(self, x: Rational) -> Rational {
  opaque
  if x.below(zero()) { zero().minus(@width_between(x, zero())) } else { @width_between(zero(), x) }
}

spec fn Charge.cost(self, x: Rational) -> Rational { @rate.value().times(@units(x)) }

// Wherever both curves allow the amount, this one costs what `plain` does, plus the charge.
spec fn Curve.includes(self, charge: Charge, plain: Curve) -> Bool {
  every x: Rational {
    if @allows(x) and plain.allows(x) { @cost(x) == plain.cost(x).plus(charge.cost(x)) }
  }
}

// The charged slope falls at x: no curve, however short, has the charged costs on both sides of it.
spec fn Curve.cannot_take(self, charge: Charge, x: Rational) -> Bool {
  @crosses(x) and every other: Curve { not (other.crosses(x) and other.includes(charge, self)) }
}

// Each amount's extra cost is between nothing and the rate on all of its units. So nobody pays for
// units that they don't take, a tax never turns into a rebate, and an amount of 0 is never charged.
spec fn Curve.is_within_rate_of(self, plain: Curve, rate: Rational) -> Bool {
  every x: Rational {
    if @allows(x) {
      is_between_zero_and(@cost(x).minus(plain.cost(x)), rate.times(x))
    }
  }
}

spec fn is_between_zero_and(x: Rational, limit: Rational) -> Bool {
  limit.min(zero()).at_most(x) and x.at_most(limit.max(zero()))
}

// The multiples of a step size that a curve allows, and those that it supplies at a price.

internal spec fn Curve.allows_in_steps(self, x: Rational, step: Rational) -> Bool {
  @allows(x) and is_multiple(x, step)
}

internal spec fn Curve.holds_no_multiple(self, step: Rational) -> Bool {
  every x: Rational { not @allows_in_steps(x, step) }
}

// x is an allowed multiple, and no other earns more at this price.
spec fn Curve.earns_most_in_steps(self, x: Rational, price: Rational, step: Rational) -> Bool {
  @allows_in_steps(x, step) and every y: Rational {
    if @allows_in_steps(y, step) { @profit(y, price).at_most(@profit(x, price)) }
  }
}

internal inline spec fn Curve.fewest_steps(self, step: Rational) -> Int {
  steps_to_cover(@low(), step)
}

internal inline spec fn Curve.most_steps(self, step: Rational) -> Int {
  steps_within(@high(), step)
}

internal spec fn Curve.takes_steps_of(self, step: Rational) -> Bool {
  zero().below(step) and @fewest_steps(step) <= @most_steps(step)
}

// The step from this count to the next is within the range.
internal inline spec fn Curve.has_step(self, count: Int, step: Rational) -> Bool {
  @fewest_steps(step) <= count < @most_steps(step)
}

// The cost that the step from this count to the next adds, divided by its size.
internal spec fn Curve.step_price(self, count: Int, step: Rational) -> Rational {
  opaque
  @cost(multiple(count + 1, step)).minus(@cost(multiple(count, step))).divided_by(step)
}

// The count that a source comes to if it starts at its lowest multiple, and takes each of its steps
// that's priced below this price, or at it too if ties are taken.
internal spec fn Curve.steps_supplied(
  self,
  price: Rational,
  step: Rational,
  takes_ties: Bool,
) -> Int {
  opaque
  @steps_supplied_before(@most_steps(step), price, step, takes_ties)
}

spec fn Curve.steps_supplied_before(
  self,
  end: Int,
  price: Rational,
  step: Rational,
  takes_ties: Bool,
) -> Int {
  decreases max(end - @fewest_steps(step), 0)

  if end <= @fewest_steps(step) { return @fewest_steps(step) }
  @steps_supplied_before(end - 1, price, step, takes_ties)
    + if is_paying(@step_price(end - 1, step), price, takes_ties) { 1 } else { 0 }
}

internal inline spec fn Curve.is_best_count(
  self,
  count: Int,
  price: Rational,
  step: Rational,
) -> Bool {
  @steps_supplied(price, step, false) <= count <= @steps_supplied(price, step, true)
}
