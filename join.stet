// Joining two curves end to end.

part of curve

// Each curve is convex already, so the slope can only fall where they meet.
fn Curve.join(self, next: Curve) -> Curve fails Refusal {
  proved require @high() == next.low() and @cost(@high()) == next.cost(@high())
  claim if succeeds { result.is_join_of(self, next) }
  claim if fails refusal {
    refusal is :slope_falls(at)
      and at.value() == @high()
      and @low().below(@high())
      and @high().below(next.high())
      and every other: Curve { not other.bridges(self, next) }
  }

  proof width_of_range(self)
  proof width_of_range(next)

  // A curve of one amount adds nothing to the other, and its slope of 0 mustn't be compared.
  meeting = @range().high
  if meeting.is_at_most(@range().low) { return next }
  if next.range().high.is_at_most(meeting) { return self }

  slope_before = @pieces[@pieces.size - 1].slope_at(meeting)
  if next.pieces[0].slope_at(meeting).is_less_than(slope_before) {
    proof nothing_bridges_a_fall(self, next)
    fail :slope_falls(meeting)
  }

  pieces = @pieces + next.pieces
  proof joined_pieces_are_sound(pieces, self, next)
  joined = Curve.of_sound(pieces)
  proof joining_keeps_costs(joined, pieces, self, next)
  joined
}
