// Convex cost curves: what each amount in a range costs, where no unit is cheaper than the one
// before. curve_meaning.stet defines the terms in the public claims.

part add
part join, charge
part supply
part steps
part curve_meaning
part proofs/curve
part proofs/equal
part proofs/add
part proofs/join, proofs/charge
part proofs/supply
part proofs/slope
part proofs/steps
part proofs/points, proofs/offers

import big { Integer }
import ./fraction { Fraction }
import ./multiple as multiples {
  amount_of, count_down, count_up, is_multiple, multiple, steps_to_cover, steps_within,
}
import ./piece { Piece, is_paying }
import ./rational as laws { Rational, zero }

// The amounts from `low` to `high`, with both ends included.
pub data Range { low: Fraction, high: Fraction }

pub fn Range.has(self, amount: Fraction) -> Bool {
  claim result == @covers(amount.value())

  @low.is_at_most(amount) and amount.is_at_most(@high)
}

pub data Point { amount: Fraction, cost: Fraction }

// Why a description isn't a convex curve. A case holds the amount at which it first goes wrong.
pub type Refusal =
  | empty
  | gap_or_overlap(Fraction)
  | out_of_order(Fraction)
  | cost_jumps(Fraction)
  | slope_falls(Fraction)

Refusal is Shown {
  fn text(self) -> Text {
    match self {
      :empty => "a curve needs at least one piece or point"
      :gap_or_overlap(amount) => "a piece ends at {amount}, but the next doesn't start there"
      :out_of_order(amount) => "the amounts don't rise after {amount}"
      :cost_jumps(amount) => "the cost jumps at {amount}"
      :slope_falls(amount) => "the slope falls at {amount}"
    }
  }
}

// A curve has only one list of pieces, however it was described, so `==` compares costs: neighbors
// never have the same formula, and a curve of just one amount has a constant one.
pub type Curve { pub readonly pieces: List<Piece> } where pieces.size > 0
  claim is_convex(@pieces)
  claim is_merged(@pieces)

Curve is Equal

pub proof fn Curve.equals_by_costs(self, other: Curve) {
  claim (self == other) == @costs_the_same_as(other)

  if @costs_the_same_as(other) { same_costs_have_same_pieces(self, other) }
}

// Each piece has to start at the amount and the cost at which the one before it ends. A piece may
// end where it starts only if it's the whole curve.
pub fn Curve.new(pieces: [Piece]) -> Curve fails Refusal {
  claim never panics except ["deep recursion"]
  claim terminates
  claim succeeds
    == (pieces.size > 0 and (is_one_amount(pieces) or is_sound_before(pieces, pieces.size)))
  claim if succeeds { result.follows(pieces) }
  claim if fails refusal {
    if pieces.size == 0 {
      refusal is :empty
    } else {
      any index in 0..pieces.size {
        is_sound_before(pieces, index) and is_fault(refusal, pieces, index)
      }
    }
  }

  if pieces.is_empty() { fail :empty }
  if pieces is [only] and only.start.compare(only.end) == 0 {
    return Curve.fixed(only.start, only.cost_at(only.start))
  }

  for index in 0..pieces.size {
    // So a fault that's found here is the first.
    invariant is_sound_before(pieces, index)

    if find_fault(pieces, index) is some(refusal) { fail refusal }
  }

  Curve.of_sound(pieces)
}

// For pieces that are proved to make a curve. Checking them again would take longer than working
// them out, if their numbers are long.
fn Curve.of_sound(pieces: [Piece]) -> Curve {
  proved require pieces.size > 0 and is_sound_before(pieces, pieces.size)
  claim result.follows(pieces)

  curve = Curve { pieces: merge_neighbors(pieces) }
  proof merging_keeps_costs(pieces, curve)
  curve
}

// The curve of a source that always takes exactly this amount.
pub fn Curve.fixed(amount: Fraction, cost: Fraction) -> Curve {
  claim never panics except ["deep recursion"]
  claim terminates
  claim result.pieces.size == 1
    and result.pieces[0].start == amount
    and result.pieces[0].end == amount
  claim result.cost(amount.value()) == cost.value()

  proof laws.times_zero_is_zero(amount.value())
  proof laws.adding_zero_changes_nothing(cost.value())
  proof laws.adding_zero_changes_nothing(zero())
  Curve { pieces: [Piece { start: amount, end: amount, constant: cost }] }
}

// Joins the points, whose amounts have to rise, with straight pieces.
pub fn Curve.through(points: [Point]) -> Curve fails Refusal {
  claim never panics except ["deep recursion"]
  claim terminates
  claim succeeds == (points.size > 0 and points_are_sound_before(points, points.size))
  claim if succeeds { result.joins(points) }
  claim if fails refusal {
    if points.size == 0 {
      refusal is :empty
    } else {
      any index in 1..points.size {
        points_are_sound_before(points, index) and is_fault_of_point(refusal, points, index)
      }
    }
  }

  if points.is_empty() { fail :empty }
  if points is [only] { return Curve.fixed(only.amount, only.cost) }

  var pieces = List<Piece>(), last_slope: Fraction? = none
  for index in 1..points.size {
    invariant points_are_sound_before(points, index)
    invariant pieces.size == index - 1
      and every at in 0..pieces.size { is_chord(pieces[at], points, at + 1) }
    invariant if last_slope is some(last) {
      index > 1 and last.value() == chord_slope(points, index - 1)
    } else {
      index == 1
    }

    before = points[index - 1]
    after = points[index]
    if after.amount.is_at_most(before.amount) { fail :out_of_order(before.amount) }

    proof laws.sign_of_gap(before.amount.value(), after.amount.value())
    slope = after.cost.sub(before.cost).div(after.amount.sub(before.amount))
    if last_slope is some(last) and slope.is_less_than(last) { fail :slope_falls(before.amount) }

    pieces.push(Piece.of_slopes(before.amount, after.amount, before.cost, slope, slope))
    last_slope = slope
  }

  proof chords_are_sound(pieces, points)
  curve = Curve.of_sound(pieces)
  proof chords_join_points(curve, pieces, points)
  curve
}

fn find_fault(pieces: [Piece], index: Size) -> Refusal? {
  require index < pieces.size
  claim (result is none) == is_sound(pieces, index)
  claim if result is some(refusal) { is_fault(refusal, pieces, index) }

  piece = pieces[index]
  if index > 0 {
    before = pieces[index - 1]
    join = before.end
    if piece.start.compare(join) != 0 { return :gap_or_overlap(join) }
    if piece.cost_at(join).compare(before.cost_at(join)) != 0 { return :cost_jumps(join) }
    if piece.slope_at(join).is_less_than(before.slope_at(join)) { return :slope_falls(join) }
  }

  if piece.end.is_at_most(piece.start) { return :out_of_order(piece.start) }
  if piece.quadratic.is_negative() { return :slope_falls(piece.start) }
  none
}

fn merge_neighbors(pieces: [Piece]) -> List<Piece> {
  proved require is_convex(pieces) and all_have_width(pieces)
  claim is_convex(result) and all_have_width(result) and neighbors_differ(result)
  claim result[0].start == pieces[0].start
    and result[result.size - 1].end == pieces[pieces.size - 1].end
  claim every piece in pieces { is_within(piece, result) }

  var merged = List<Piece>()
  for index, piece in pieces {
    invariant (merged.size == 0) == (index == 0)
    invariant if index > 0 {
      is_convex(merged)
        and merged[0].start == pieces[0].start
        and merged[merged.size - 1].end == pieces[index - 1].end
        and merged[merged.size - 1].shares_formula(pieces[index - 1])
    }

    invariant all_have_width(merged) and neighbors_differ(merged)
    invariant every done in 0..index { is_within(pieces[done], merged) }

    spec before = merged
    if merged.size > 0 and merged[merged.size - 1].has_formula_of(piece) {
      merged[merged.size - 1].end = piece.end
    } else {
      merged.push(piece)
    }

    prove is_part_of(piece, merged[merged.size - 1])
    prove every at in 0..before.size { is_part_of(before[at], merged[at]) }
  }

  merged
}

// Returns the amounts that the curve allows.
pub fn Curve.range(self) -> Range {
  claim result.low.value() == @low() and result.high.value() == @high()

  Range { low: @pieces[0].start, high: @pieces[@pieces.size - 1].end }
}

// Returns what this amount costs in all, or none if it's out of range.
pub fn Curve.cost_at(self, amount: Fraction) -> Fraction? {
  claim never panics except ["deep recursion"]
  claim terminates
  claim (result is not none) == @allows(amount.value())
  claim if result is some(cost) { cost.value() == @cost(amount.value()) }

  index = try @find_piece(amount)
  proof cost_in_piece(self, index, amount.value())
  @pieces[index].cost_at(amount)
}

// Returns the marginal cost at this amount, or none if it's out of range. At a corner, that's the
// slope before it. A curve of just one amount counts as level.
pub fn Curve.slope_at(self, amount: Fraction) -> Fraction? {
  claim never panics except ["deep recursion"]
  claim terminates
  claim (result is not none) == @allows(amount.value())
  claim if result is some(slope) { slope.value() == @slope(amount.value()) }
  claim if result is some(slope) { @is_marginal_cost(amount.value(), slope.value()) }

  index = try @find_piece(amount)
  proof slope_in_piece(self, index, amount.value())
  proof @slope_is_marginal_cost(amount.value())
  @pieces[index].slope_at(amount)
}

fn Curve.find_piece(self, amount: Fraction) -> Int? {
  claim (result is not none) == @allows(amount.value())
  claim if result is some(index) {
    0 <= index < @pieces.size and @takes_slope_from(@pieces[index], amount.value())
  }

  if not @range().has(amount) { return none }

  var low = 0, high = @pieces.size - 1
  while low < high {
    // The amount stays between the start of one bound and the end of the other.
    invariant @pieces[low].start.value().at_most(amount.value())
    invariant low == 0 or @pieces[low].start.value().below(amount.value())
    invariant amount.value().at_most(@pieces[high].end.value())

    middle = low + (high - low) / 2
    if @pieces[middle].end.is_less_than(amount) { low = middle + 1 } else { high = middle }
  }

  low
}
