// Why doubling a positive number often enough takes it past any other.

part of rational

pub spec fn doubled(a: Rational, times: Int) -> Rational {
  if times <= 0 { a } else { doubled(a, times - 1).plus(doubled(a, times - 1)) }
}

pub proof fn doubling_distributes(a: Rational, b: Rational, times: Int) {
  require times >= 0
  decreases times
  claim doubled(a.plus(b), times) == doubled(a, times).plus(doubled(b, times))

  if times > 0 {
    doubling_distributes(a, b, times - 1)
    (x, y) = (doubled(a, times - 1), doubled(b, times - 1))
    sums_regroup(x, y, x, y)
  }
}

proof fn doubling_grows(a: Rational, times: Int) {
  require zero().below(a), times >= 0
  decreases times
  claim ratio(times + 1, a.bottom).at_most(doubled(a, times))

  if times > 0 {
    doubling_grows(a, times - 1)
    (least, last) = (ratio(times, a.bottom), doubled(a, times - 1))
    sums_keep_order(least, last, least, last)
    same_bottom(times, times, a.bottom)
    same_bottom(times + 1, times + times, a.bottom)
  }
}

pub spec fn doublings_to_pass(a: Rational, limit: Rational) -> Int { max(limit.top, 0) * a.bottom }

pub proof fn doubling_passes_any(a: Rational, limit: Rational) {
  require zero().below(a)
  claim limit.below(doubled(a, doublings_to_pass(a, limit)))

  times = doublings_to_pass(a, limit)
  doubling_grows(a, times)
  ratio_order(times + 1, a.bottom, limit.top, limit.bottom)
}
