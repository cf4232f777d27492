// Splits the largest fleets that README gives figures for. test/work.sh and test/memory.sh put
// limits on smaller ones.

import loadshare { Fraction, Pool }
import ../tests/fleet { cut_to, plain_fleet, with_overtime }

fn check(found: Str, expected: Str) {
  if found != expected { panic("found {found}, but expected {expected}") }
}

fn check_split(cost: Fraction, shares: [Fraction], expected_cost: Str, first_four: [Fraction]) {
  check(cost.to_fixed(2), expected_cost)
  check("{shares[..4]}", "{first_four}")
}

fn main() {
  plain = plain_fleet(100_000)
  widths = plain[..3].map(source => source.range().high)

  tired = Pool(with_overtime(plain)).split("5000000")
  check_split(tired.cost, tired.shares, "32199414.91", widths + [Fraction(5)])
  check(tired.price.to_fixed(4), "10.2001")

  short = Pool(cut_to(plain, "0", "9")).split("500000")
  check_split(short.cost, short.shares, "1611128.36", ["0", "9", "9", "0"])

  pool = Pool(plain)
  check(pool.split("5000000").cost.to_fixed(2), "23181225.63")
  check(pool.split_in_steps("5000000", step: "1").cost.to_fixed(2), "23348099.98")

  half = plain_fleet(50_000)
  stepped = Pool(half).split_in_steps("2500000", step: "1")
  check_split(stepped.cost, stepped.shares, "11672681.64", ["47", "84", "31", "0"])
  tired_steps = Pool(with_overtime(half)).split_in_steps("2500000", step: "1")
  check_split(tired_steps.cost, tired_steps.shares, "16180190.15", ["47", "84", "31", "5"])
}
