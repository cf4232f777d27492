// Why a curve and its offers describe each other.

part of curve

spec fn spans(piece: Piece, before: Offer, after: Offer) -> Bool {
  piece.start == before.amount
    and piece.end == after.amount
    and piece.slope(piece.start.value()) == before.price.value()
    and piece.slope(piece.end.value()) == after.price.value()
}

spec fn is_spanned(pieces: [Piece], before: Offer, after: Offer) -> Bool {
  before.amount.value() == after.amount.value()
    or any piece in pieces { spans(piece, before, after) }
}

// The pieces go from the first offer's amount and cost to the latest's, and leave room for its
// price.
spec fn leads_up_to(
  pieces: [Piece],
  first: Offer,
  start_cost: Rational,
  latest: Offer,
  cost: Rational,
) -> Bool {
  last =
    pieces.last() else return latest.amount.value() == first.amount.value() and cost == start_cost
  pieces[0].start.value() == first.amount.value()
    and pieces[0].cost(first.amount.value()) == start_cost
    and last.end.value() == latest.amount.value()
    and last.cost(latest.amount.value()) == cost
    and last.slope(latest.amount.value()).at_most(latest.price.value())
}

proof fn slope_is_on_line(piece: Piece, before: Offer, after: Offer, x: Rational) {
  require spans(piece, before, after), before.passes(after, x)
  claim piece.slope(x) == before.price_toward(after, x)

  (start, end, a) = (piece.start.value(), piece.end.value(), piece.quadratic.value())
  piece.slope_rises_by(start, end)
  piece.slope_rises_by(start, x)
  laws.sign_of_gap(start, end)
  laws.quotient_is_unique(piece.slope(end).minus(piece.slope(start)), end.minus(start), a.plus(a))
  laws.difference_adds_back(piece.slope(x), piece.slope(start))
}

proof fn runs_along_span(curve: Curve, piece: Piece, before: Offer, after: Offer) {
  require spans(piece, before, after),
    curve.allows(piece.start.value()),
    curve.allows(piece.end.value())
  require every x: Rational {
    if piece.covers(x) { curve.agrees_with(piece, x) }
  }

  claim curve.runs_between(before, after)

  prove every x: Rational {
    if before.passes(after, x) { curve.is_on_line(before, after, x) }
  } by {
    prove piece.covers(piece.start.value()) and piece.covers(x)
    slope_is_on_line(piece, before, after, x)
    piece.cost_is_area(x)
  }
}

proof fn amounts_are_in_order(offers: [Offer], early: Int, late: Int) {
  require offers_rise_before(offers, offers.size), 0 <= early <= late < offers.size
  decreases late
  claim offers[early].leads_to(offers[late])

  if early < late { amounts_are_in_order(offers, early, late - 1) }
}

proof fn spans_give_offers(curve: Curve, pieces: [Piece], offers: [Offer]) {
  require offers.size > 0, offers_rise_before(offers, offers.size)
  require pieces.size == 0 or curve.follows(pieces)
  require curve.low() == offers[0].amount.value(),
    curve.high() == offers[offers.size - 1].amount.value()
  require every index in 1..offers.size { is_spanned(pieces, offers[index - 1], offers[index]) }
  claim curve.has_offers(offers)

  prove every index in 1..offers.size { curve.runs_between(offers[index - 1], offers[index]) } by {
    (before, after) = (offers[index - 1], offers[index])
    amounts_are_in_order(offers, 0, index - 1)
    amounts_are_in_order(offers, index, offers.size - 1)
    if pieces.find_where(piece => spans(piece, before, after)) is some(at) {
      runs_along_span(curve, pieces[at], before, after)
    }
  }
}

spec fn are_corners(curve: Curve, offers: [Offer]) -> Bool {
  offers.size == 2 * curve.pieces.size and every index, piece in curve.pieces {
    spans(piece, offers[2 * index], offers[2 * index + 1])
  }
}

proof fn corner_is_offer(curve: Curve, offers: [Offer], at: Int) {
  require are_corners(curve, offers), 0 <= at < offers.size
  claim curve.would_make(offers[at])
  claim if at > 0 {
    offers[at - 1].leads_to(offers[at]) and curve.runs_between(offers[at - 1], offers[at])
  }

  index = at / 2
  piece = curve.pieces[index]
  (start, end) = (piece.start.value(), piece.end.value())
  prove spans(piece, offers[2 * index], offers[2 * index + 1])
  earns_most_in_piece(curve, index, offers[at].amount.value())
  if at == 2 * index + 1 {
    piece.is_convex_between(zero(), start, end)
    cost_in_piece(curve, index, start)
    prove every x: Rational {
      if piece.covers(x) { curve.agrees_with(piece, x) }
    } by {
      if curve.takes_slope_from(piece, x) { slope_in_piece(curve, index, x) }
    }

    runs_along_span(curve, piece, offers[at - 1], offers[at])
  } else if at > 0 {
    prove spans(curve.pieces[index - 1], offers[at - 2], offers[at - 1])
    prove continues(curve.pieces[index - 1], piece)
  }
}

proof fn corners_are_offers(curve: Curve, offers: [Offer]) {
  require are_corners(curve, offers)
  claim curve.has_offers(offers) and every offer in offers { curve.would_make(offer) }
  claim offers[0].price.value() == curve.slope(curve.low())
  claim offers[offers.size - 1].price.value() == curve.slope(curve.high())

  last = curve.pieces.size - 1
  prove spans(curve.pieces[0], offers[0], offers[1])
  slope_in_piece(curve, 0, curve.low())
  slope_in_piece(curve, last, curve.high())
  prove every at in 0..offers.size { curve.would_make(offers[at]) } by {
    corner_is_offer(curve, offers, at)
  }

  prove every at in 1..offers.size {
    offers[at - 1].leads_to(offers[at]) and curve.runs_between(offers[at - 1], offers[at])
  } by {
    corner_is_offer(curve, offers, at)
  }
}

spec fn runs_through(curve: Curve, offers: [Offer]) -> Bool {
  every at in 1..offers.size {
    offers[at - 1].leads_to(offers[at]) and curve.runs_between(offers[at - 1], offers[at])
  }
}

proof fn repeats_can_go(curve: Curve, offers: [Offer]) {
  require offers.size > 0, runs_through(curve, offers)
  decreases offers.size

  spec kept = offers.deduped()

  claim runs_through(curve, kept)
  claim kept[0] == offers[0] and kept[kept.size - 1] == offers[offers.size - 1]

  if offers.size > 1 { repeats_can_go(curve, offers[..offers.size - 1]) }
}

proof fn offers_settle_cost(a: Curve, b: Curve, offers: [Offer], index: Int, x: Rational) {
  require a.has_offers(offers), b.has_offers(offers), a.cost(a.low()) == b.cost(b.low())
  require 0 <= index < offers.size, a.low().at_most(x), x.at_most(offers[index].amount.value())
  decreases index
  claim a.cost(x) == b.cost(x)

  if index > 0 {
    (before, after) = (offers[index - 1], offers[index])
    amounts_are_in_order(offers, 0, index - 1)
    offers_settle_cost(a, b, offers, index - 1, x.min(before.amount.value()))
    if before.amount.value().below(x) {
      prove a.is_on_line(before, after, x) and b.is_on_line(before, after, x)
    }
  }
}

proof fn offers_settle_curve(a: Curve, b: Curve, offers: [Offer]) {
  require a.has_offers(offers), b.has_offers(offers), a.cost(a.low()) == b.cost(b.low())
  claim a == b

  prove every x: Rational {
    if a.allows(x) { a.cost(x) == b.cost(x) }
  } by {
    offers_settle_cost(a, b, offers, offers.size - 1, x)
  }

  a.equals_by_costs(b)
}

internal proof fn Offer.price_is_in_proportion(self, next: Offer, x: Rational) {
  require @leads_to(next), @passes(next, x)

  spec (start, end) = (@amount.value(), next.amount.value())
  spec (first, price, last) = (@price.value(), @price_toward(next, x), next.price.value())

  claim laws.is_in_proportion(start, x, end, first, price, last)
  claim first.at_most(price) and price.at_most(last)

  climb = last.minus(first).divided_by(end.minus(start))
  laws.sign_of_gap(start, end)
  laws.line_is_in_proportion(climb, start, x, end, first, last)
}
