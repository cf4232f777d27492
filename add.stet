// Adding curves, for an amount that incurs two costs at once, such as fuel and wear.

part of curve

// The sum allows the amounts that both curves do, and is none if there are no such amounts.
pub fn Curve.add(self, other: Curve) -> Curve? {
  claim never panics except ["deep recursion"]
  claim terminates
  claim if result is some(sum) {
    every x: Rational { adds_up_at(sum, self, other, x) }
  } else {
    every x: Rational { not (@allows(x) and other.allows(x)) }
  }

  low = @range().low.max(other.range().low)
  high = @range().high.min(other.range().high)
  if high.is_less_than(low) { return none }
  if high.is_at_most(low) {
    return Curve.fixed(low, (try @cost_at(low)).add(try other.cost_at(low)))
  }

  pieces = add_pieces(self, other)
  sum = Curve.of_sound(pieces)
  proof sums_of_pieces_add_up(sum, pieces, self, other)
  sum
}

// Walks along both curves at once, and adds each pair of pieces that overlap.
fn add_pieces(left: Curve, right: Curve) -> List<Piece> {
  proved require shared_low(left, right).below(shared_high(left, right))
  claim result.size > 0 and result[0].start.value() == shared_low(left, right)
  claim result[result.size - 1].end.value() == shared_high(left, right)
  claim every sum in result { adds_two_pieces(sum, left, right) }
  claim is_sound_before(result, result.size)

  var sums = List<Piece>(), i = 0, j = 0
  while i < left.pieces.size and j < right.pieces.size {
    invariant reached(sums, left, right) == corner(left, i).max(corner(right, j))
    invariant reached(sums, left, right).at_most(shared_high(left, right))
    invariant sums.size == 0 or sums[0].start.value() == shared_low(left, right)
    invariant is_sound_before(sums, sums.size)
    invariant sums.size == 0 or ends_as_both_do(sums[sums.size - 1], left, right)

    proof piece_is_between_corners(left, i)
    proof piece_is_between_corners(right, j)
    if left.pieces[i].add(right.pieces[j]) is some(sum) {
      proof is_sum_of_two_pieces(sum, left, right, i, j)
      proof sum_bends_as_both_do(sum, left, right, i, j)
      sums.push(sum)
    }

    if left.pieces[i].end.is_at_most(right.pieces[j].end) { i += 1 } else { j += 1 }
  }

  sums
}
