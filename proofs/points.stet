// Why the straight pieces between points make the curve that they describe.

part of curve

spec fn is_chord(piece: Piece, points: [Point], index: Int) -> Bool {
  require 0 < index < points.size

  piece.start == points[index - 1].amount
    and piece.end == points[index].amount
    and piece.cost(piece.start.value()) == points[index - 1].cost.value()
    and piece.slope(piece.start.value()) == chord_slope(points, index)
    and piece.slope(piece.end.value()) == chord_slope(points, index)
}

spec fn are_chords(pieces: [Piece], points: [Point]) -> Bool {
  points.size == pieces.size + 1
    and points_are_sound_before(points, points.size)
    and every index in 0..pieces.size { is_chord(pieces[index], points, index + 1) }
}

proof fn chord_reaches_point(piece: Piece, points: [Point], index: Int) {
  require 0 < index < points.size, is_chord(piece, points, index), amount_rises_to(points, index)
  claim bends_up(piece) and piece.cost(piece.end.value()).equals(points[index].cost.value())

  slope = chord_slope(points, index)
  piece.straight_cost(slope, piece.end.value())
  laws.as_integers(
    [piece.start.value(), piece.end.value()],
    [slope],
    [points[index - 1].cost.value(), points[index].cost.value()],
  )
}

proof fn chords_are_sound(pieces: [Piece], points: [Point]) {
  require are_chords(pieces, points)
  claim is_sound_before(pieces, pieces.size)

  prove every index in 0..pieces.size { is_sound(pieces, index) } by {
    chord_reaches_point(pieces[index], points, index + 1)
    if index > 0 { chord_reaches_point(pieces[index - 1], points, index) }
  }
}

proof fn follows_chord(curve: Curve, pieces: [Piece], points: [Point], index: Int) {
  require are_chords(pieces, points), curve.follows(pieces), 0 < index < points.size
  claim curve.is_straight_to(points, index)
  claim curve.cost(points[index - 1].amount.value()) == points[index - 1].cost.value()
  claim curve.cost(points[index].amount.value()) == points[index].cost.value()

  piece = pieces[index - 1]
  (start, slope) = (piece.start.value(), chord_slope(points, index))
  chord_reaches_point(piece, points, index)
  prove piece.covers(start) and piece.covers(piece.end.value())
  prove every x: Rational {
    if piece.covers(x) {
      curve.cost(x) == piece.cost(start).plus(x.minus(start).times(slope))
    }
  } by {
    piece.straight_cost(slope, x)
  }
}

proof fn chords_join_points(curve: Curve, pieces: [Piece], points: [Point]) {
  require are_chords(pieces, points), curve.follows(pieces)
  claim curve.joins(points)

  prove every index in 1..points.size { curve.is_straight_to(points, index) } by {
    follows_chord(curve, pieces, points, index)
  }

  prove every index, point in points { curve.cost(point.amount.value()) == point.cost.value() } by {
    follows_chord(curve, pieces, points, max(index, 1))
  }
}
