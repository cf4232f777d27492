// Joining two curves end to end.

part of curve

// The next curve has to start at the amount and the cost at which this one ends. Each is convex
// already, so the slope can only fall where they meet.
fn Curve.join(self, next: Curve) -> Curve fails Refusal {
  // A curve of one amount adds nothing to the other, and its slope of 0 mustn't be compared.
  meeting = @range().high
  if meeting.is_at_most(@range().low) { return next }
  if next.range().high.is_at_most(meeting) { return self }

  slope_before = @pieces[@pieces.size - 1].slope_at(meeting)
  if next.pieces[0].slope_at(meeting).is_less_than(slope_before) { fail :slope_falls(meeting) }

  Curve.of_sound(@pieces + next.pieces)
}
