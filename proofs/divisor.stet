// Why a batch of Euclid's steps keeps the greatest common divisor.

part of divisor

pub proof fn gcd_divides(a: Int, b: Int) {
  require a >= 0, b >= 0, a > 0 or b > 0
  decreases b
  claim a == a / gcd(a, b) * gcd(a, b) and b == b / gcd(a, b) * gcd(a, b)

  unfold gcd(a, b)
  if b > 0 { gcd_divides(b, a % b) }
}

pub proof fn gcd_scales(a: Int, b: Int, factor: Int) {
  require a >= 0, b >= 0, factor > 0
  decreases b
  claim gcd(a * factor, b * factor) == gcd(a, b) * factor

  if b > 0 { gcd_scales(b, a % b, factor) }
}

// Whatever divides a and b also divides any sum of their multiples.
proof fn sums_keep_divisors(a: Int, b: Int, p: Int, q: Int, r: Int, s: Int) {
  spec (c, d) = (p * a + q * b, r * a + s * b)

  require a >= 0, b >= 0, c >= 0, d >= 0, c > 0 or d > 0

  claim gcd(a, b) <= gcd(c, d)

  common = gcd(a, b)
  gcd_divides(a, b)
  (x, y) = (a / common, b / common)
  gcd_scales(p * x + q * y, r * x + s * y, common)
}

proof fn batch_keeps_gcd(batch: Batch, a: Int, b: Int) {
  require a > 0, b >= 0, batch.suits(a, b)

  spec (c, d) = (batch.first(a, b), batch.second(a, b))

  claim gcd(c, d) == gcd(a, b)
  claim c <= a and d <= b and c + d < a + b

  // The batch can be undone, so each pair is made of multiples of the other.
  prove a == batch.s * c + batch.q * d and b == batch.r * c + batch.p * d
  sums_keep_divisors(a, b, batch.p, -batch.q, -batch.r, batch.s)
  sums_keep_divisors(c, d, batch.s, batch.q, batch.r, batch.p)
}

// The bits that were left out are too small to make either number negative.
proof fn leading_bits_decide(batch: Batch, a: Int, b: Int, unit: Int) {
  require a >= 0, b >= 0, unit > 0, batch.is_sure_of(a / unit, b / unit)
  claim batch.suits(a, b)

  (x, y) = (a / unit, b / unit)
  prove batch.first(a, b) == batch.first(x, y) * unit + batch.first(a % unit, b % unit)
  prove batch.second(a, b) == batch.second(x, y) * unit + batch.second(a % unit, b % unit)
}

proof fn gcd_is_symmetric(a: Int, b: Int) {
  require a >= 0, b >= 0
  claim gcd(a, b) == gcd(b, a)
}

// The limbs so far and the carry are together worth `total`.
spec fn is_worth(limbs: [u64], carry: Int, total: Int) -> Bool {
  opaque
  limbs_value(limbs) + place_value(2 * limbs.size) * carry == total
}

proof fn limb_is_added(done: [u64], carry: Int, total: Int, added: Int, limb: u64, next: Int) {
  require is_worth(done, carry, total), limb + next * (1 << 64) == added + carry
  claim is_worth(done + [limb], next, total + place_value(2 * done.size) * added)

  big.value_after_push(done, limb)
}

proof fn no_carry_is_left(limbs: [u64], carry: Int, total: Int) {
  require is_worth(limbs, carry, total), 0 <= total < place_value(2 * limbs.size)
  claim limbs_value(limbs) == total

  big.value_upper_bound(limbs)
}
