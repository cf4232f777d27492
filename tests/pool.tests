import loadshare { Curve, Fraction, Piece, Pool, Range }
import random
import ./sketch { PoolSketch, Sketch, amounts_in }
import ./sources { engine, grid }

test "straight pieces are used from the cheapest up" {
  dear = Curve([Piece { start: "1", end: "5", linear: "3" }])
  cheap = Curve([Piece { start: "0", end: "10", constant: "7", linear: "2" }])
  expect Pool([dear, cheap]).curve().pieces == [
    Piece { start: "1", end: "11", constant: "8", linear: "2" },
    Piece { start: "11", end: "15", constant: "-3", linear: "3" },
  ]
}

test "quadratic pieces share the load until one is full" {
  gentle = Curve([Piece { start: "0", end: "2", quadratic: "1" }])
  steep = Curve([Piece { start: "0", end: "4", quadratic: "2" }])
  expect Pool([gentle, steep]).curve().pieces == [
    Piece { start: "0", end: "3", quadratic: "2/3" },
    Piece { start: "3", end: "6", constant: "12", linear: "-8", quadratic: "2" },
  ]
}

test "a pool of nothing meets only a total of 0" {
  expect Pool([]).curve() == Curve.fixed("0", "0")
}

test "a pooled curve supplies what its sources do together" {
  expect Pool([engine(), grid()]).curve().supply_at("5") == Range { low: "90", high: "90" }
}

test "pools in different orders aren't equal, but their curves are" {
  (forward, backward) = (Pool([engine(), grid()]), Pool([grid(), engine()]))
  expect forward != backward and forward.curve() == backward.curve()
}

test "a pool keeps its sources, and reaches from their lowest total to their highest" (
  sketch: PoolSketch,
) {
  curves = sketch.curves()
  pool = Pool(curves)
  expect pool.sources == curves and pool == Pool(curves)
  expect pool.curve().range().low == Fraction.sum(curves.map(curve => curve.range().low))
  expect pool.curve().range().high == Fraction.sum(curves.map(curve => curve.range().high))
}

test "a pool of one source has that source's curve" (sketch: Sketch) {
  expect Pool([sketch.curve()]).curve() == sketch.curve()
}

test "pooling gives the same curve in any order" (sketch: PoolSketch, seed: u64) {
  var shuffled = sketch.curves(), rng = random.new(seed)
  rng.shuffle(edit shuffled)
  expect Pool(shuffled).curve() == Pool(sketch.curves()).curve()
}

test "pooling gives the same curve in any grouping" (sketch: PoolSketch) {
  curves = sketch.curves()
  for cut in 0..=curves.size {
    expect Pool([Pool(curves[..cut]).curve(), Pool(curves[cut..]).curve()]).curve()
      == Pool(curves).curve()
  }
}

test "a pool's cost is the least that a search finds" (sketch: PoolSketch, extra: Sketch) {
  without = Pool(sketch.curves()).curve()
  pooled = Pool(sketch.curves() + [extra.curve()]).curve()
  beyond = [pooled.range().low.sub("1e-9"), pooled.range().high.add("1e-9")]
  for total in amounts_in(pooled) + beyond {
    expect pooled.cost_at(total) == cheapest_by_search(without, extra.curve(), total)
  }
}

// Tries every pair of pieces. Along a pair the cost is a parabola, so it's least at an end or at
// the bottom.
fn cheapest_by_search(left: Curve, right: Curve, total: Fraction) -> Fraction? {
  var best: Fraction? = none
  for a in left.pieces {
    for b in right.pieces {
      var shares: List<Fraction> = [a.start, a.end, total.sub(b.start), total.sub(b.end)]
      bend = a.quadratic.add(b.quadratic).mul("2")
      if not bend.is_zero() {
        shares.push(b.linear.sub(a.linear).add(b.quadratic.mul(total).mul("2")).div(bend))
      }

      for share in shares {
        left_cost = left.cost_at(share) else continue
        right_cost = right.cost_at(total.sub(share)) else continue
        cost = left_cost.add(right_cost)
        best = cost.min(best else cost)
      }
    }
  }

  best
}
