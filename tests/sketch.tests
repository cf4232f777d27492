// Convex curves, pools and step sizes for generated tests. Their numbers are few and small, so that
// the corners and slopes of different curves often coincide.

import ../curve { Curve }
import ../fraction { Fraction }
import ../piece { Piece }

pub type Small = Int where -3 <= it <= 3
pub type Rise = Int where 0 <= it <= 2
pub type Width = Int where 1 <= it <= 4

// The slope jumps by `step` at the start of a stretch, and then rises evenly by `climb`.
pub data Stretch { halves: Width, step: Rise, climb: Rise }

pub data Sketch { start: Small, start_cost: Small, start_slope: Small, stretches: List<Stretch> }
  where stretches.size <= 4

pub fn Sketch.curve(self) -> Curve { Curve(@pieces()) }

pub fn Sketch.pieces(self) -> List<Piece> {
  var start = Fraction(@start), slope = @start_slope, pieces = List<Piece>()
  if @stretches.is_empty() {
    return [Piece { start, end: start, constant: @cost_at(start) }]
  }

  for stretch in @stretches {
    end = start.add(Fraction(stretch.halves, 2))
    slope += stretch.step
    end_slope = slope + stretch.climb
    pieces.push(Piece.of_slopes(start, end, @cost_at(start), Fraction(slope), Fraction(end_slope)))
    start = end
    slope = end_slope
  }

  pieces
}

// Adds up the area under the slope, without using any piece's formula.
pub fn Sketch.cost_at(self, amount: Fraction) -> Fraction {
  var left = amount.sub(Fraction(@start)), slope = @start_slope, cost = Fraction(@start_cost)
  for stretch in @stretches {
    used = left.min(Fraction(stretch.halves, 2))
    slope += stretch.step
    mean_slope = Fraction(slope).add(used.mul(Fraction(stretch.climb, stretch.halves)))
    cost = cost.add(used.mul(mean_slope))
    left = left.sub(used)
    slope += stretch.climb
  }

  cost
}

// Returns each piece's ends, and two amounts between them. Three amounts settle a quadratic.
pub fn amounts_in(curve: Curve) -> List<Fraction> {
  var amounts: List<Fraction> = [curve.range().low]
  for piece in curve.pieces {
    for thirds in 1..=3 {
      amounts.push(piece.start.add(piece.end.sub(piece.start).mul(Fraction(thirds, 3))))
    }
  }

  amounts
}

pub data PoolSketch { sources: List<Sketch> } where sources.size <= 4

pub fn PoolSketch.curves(self) -> List<Curve> { @sources.map(sketch => sketch.curve()) }

// A sketch's corners are at halves, so some of these sizes meet them and some step across them.
pub table Step | size: Fraction {
  quarter      | "1/4"
  third        | "1/3"
  half         | "1/2"
  one          | "1"
  four_thirds  | "4/3"
  three        | "3"
}

// Returns a sketched curve's allowed multiples, in order. Its range lies between -3 and 11.
pub fn multiples_in(curve: Curve, step: Fraction) -> List<Fraction> {
  List
    .filled_by(57, index => step.mul(Fraction(index - 12)))
    .filter(amount => curve.range().has(amount))
}
