// Why a curve and its offers describe each other.

part of curve

spec fn spans(piece: Piece, before: Offer, after: Offer) -> Bool {
  piece.start == before.amount
    and piece.end == after.amount
    and piece.slope(piece.start.value()) == before.price.value()
    and piece.slope(piece.end.value()) == after.price.value()
}

spec fn is_spanned(pieces: [Piece], before: Offer, after: Offer) -> Bool {
  before.amount.value() == after.amount.value()
    or any piece in pieces { spans(piece, before, after) }
}

// The pieces go from the first offer's amount and cost to the latest's, and leave room for its
// price.
spec fn leads_up_to(
  pieces: [Piece],
  first: Offer,
  start_cost: Rational,
  latest: Offer,
  cost: Rational,
) -> Bool {
  last =
    pieces.last() else return latest.amount.value() == first.amount.value() and cost == start_cost
  pieces[0].start.value() == first.amount.value()
    and pieces[0].cost(first.amount.value()) == start_cost
    and last.end.value() == latest.amount.value()
    and last.cost(latest.amount.value()) == cost
    and last.slope(latest.amount.value()).at_most(latest.price.value())
}

proof fn one_more_span(pieces: [Piece], piece: Piece, offers: [Offer], index: Int) {
  require 0 < index < offers.size, spans(piece, offers[index - 1], offers[index])
  require every done in 1..index { is_spanned(pieces, offers[done - 1], offers[done]) }
  claim every done in 1..index + 1 { is_spanned(pieces + [piece], offers[done - 1], offers[done]) }

  prove (pieces + [piece])[pieces.size] == piece
}

proof fn slope_is_on_line(piece: Piece, before: Offer, after: Offer, x: Rational) {
  require spans(piece, before, after), before.passes(after, x)
  claim piece.slope(x) == before.price_toward(after, x)

  (start, end, a) = (piece.start.value(), piece.end.value(), piece.quadratic.value())
  piece.slope_rises_by(start, end)
  piece.slope_rises_by(start, x)
  laws.differences(start, start, end)
  laws.products_commute(a.plus(a), end.minus(start))
  laws.quotient_is_unique(piece.slope(end).minus(piece.slope(start)), end.minus(start), a.plus(a))
  laws.differences(piece.slope(x), piece.slope(start), zero())
  unfold before.price_toward(after, x)
}

proof fn runs_along_span(curve: Curve, piece: Piece, before: Offer, after: Offer) {
  require spans(piece, before, after),
    curve.allows(piece.start.value()),
    curve.allows(piece.end.value())
  require every x: Rational {
    if piece.covers(x) { curve.agrees_with(piece, x) }
  }

  claim curve.runs_between(before, after)

  prove every x: Rational {
    if before.passes(after, x) { curve.is_on_line(before, after, x) }
  } by {
    prove piece.covers(piece.start.value()) and piece.covers(x)
    slope_is_on_line(piece, before, after, x)
    piece.cost_is_area(x)
  }
}

proof fn amounts_are_in_order(offers: [Offer], early: Int, late: Int) {
  require offers_rise_before(offers, offers.size), 0 <= early <= late < offers.size
  decreases late
  claim offers[early].leads_to(offers[late])

  if early < late { amounts_are_in_order(offers, early, late - 1) }
}

proof fn spans_give_offers(curve: Curve, pieces: [Piece], offers: [Offer]) {
  require offers.size > 0, offers_rise_before(offers, offers.size)
  require pieces.size == 0 or curve.follows(pieces)
  require curve.low() == offers[0].amount.value(),
    curve.high() == offers[offers.size - 1].amount.value()
  require every index in 1..offers.size { is_spanned(pieces, offers[index - 1], offers[index]) }
  claim curve.has_offers(offers)

  prove every index in 1..offers.size { curve.runs_between(offers[index - 1], offers[index]) } by {
    (before, after) = (offers[index - 1], offers[index])
    amounts_are_in_order(offers, 0, index - 1)
    amounts_are_in_order(offers, index, offers.size - 1)
    if pieces.find_where(piece => spans(piece, before, after)) is some(at) {
      runs_along_span(curve, pieces[at], before, after)
    }
  }
}
