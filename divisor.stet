// The greatest common divisor, which puts a fraction in its lowest terms. `big` has one that works
// the same way, but it isn't proved, so no claim could rely on it.

part proofs/divisor

import big { Nat, limbs_value, place_value }

pub spec fn gcd(a: Int, b: Int) -> Int {
  opaque

  require a >= 0, b >= 0
  decreases b
  claim result >= 0 and (result > 0) == (a > 0 or b > 0)

  if b == 0 { a } else { gcd(b, a % b) }
}

// This is Lehmer's method. Pooling spends most of its time here, and one long division for each of
// Euclid's steps would take several times as long.
pub fn greatest_common_divisor(first: Nat, second: Nat) -> Nat {
  claim result.value() == gcd(first.value(), second.value())
  claim terminates

  if first.to_u64() is some(x) and second.to_u64() is some(y) { return of_words(x, y) }

  var a = copy first, b = copy second
  loop {
    invariant gcd(a.value(), b.value()) == gcd(first.value(), second.value())
    decreases a.value() + b.value()

    if a.to_u64() is some(x) and b.to_u64() is some(y) { return of_words(x, y) }

    proof gcd_is_symmetric(a.value(), b.value())
    if a.compare(b) < 0 { swap(edit a, edit b) }

    if plan_batch(a, b) is some(batch) {
      proof batch_keeps_gcd(batch, a.value(), b.value())
      (a, b) = batch.apply(a, b)
    } else {
      division = a.div_rem(b) else return a
      (a, b) = (b, division.remainder)
    }
  }
}

fn of_words(first: u64, second: u64) -> Nat {
  claim result.value() == gcd(first, second)

  var a = first, b = second
  while b > 0 { (a, b) = (b, a % b) }

  Nat.from_u64(a)
}

// Several of Euclid's steps at once, which take a and b to p * a - q * b and s * b - r * a.
data Batch { p: u32, q: u32, r: u32, s: u32 }

// Returns the steps that the leading 64 bits are enough to choose, or none if there aren't any.
fn plan_batch(a: Nat, b: Nat) -> Batch? {
  proved require a.value() >= b.value()
  claim if result is some(batch) { batch.suits(a.value(), b.value()) }

  shift = max(a.bit_length() - 64, 0)
  batch = try plan_for_words(try a.shr(shift).to_u64(), try b.shr(shift).to_u64())
  proof leading_bits_decide(batch, a.value(), b.value(), big.power(2, shift))
  batch
}

fn plan_for_words(a: u64, b: u64) -> Batch? {
  claim if result is some(batch) { batch.is_sure_of(a, b) }

  // While both remainders are this large, they outweigh every factor in the batch.
  least = 1 << 32

  if a < b or b < least { return none }

  var x = a, y = b, batch = Batch { p: 1, q: 0, r: 0, s: 1 }
  while x % y >= least {
    invariant x >= y >= least or (x >= least and y >= least and batch.q > 0)
    invariant batch.is_reversible() and x == batch.first(a, b) and y == batch.second(a, b)
    invariant a == batch.s * x + batch.q * y and b == batch.r * x + batch.p * y
    decreases y

    times = x / y
    x %= y
    batch.p = u32(batch.p + times * batch.r)
    batch.q = u32(batch.q + times * batch.s)
    if y % x < least { break }

    again = y / x
    y %= x
    batch.r = u32(batch.r + again * batch.p)
    batch.s = u32(batch.s + again * batch.q)
  }

  if batch.q == 0 { none } else { batch }
}

// Works on the limbs in place, in one pass.
fn Batch.apply(self, take a: Nat, take b: Nat) -> (Nat, Nat) {
  spec first = @first((old a).value(), (old b).value())
  spec second = @second((old a).value(), (old b).value())

  proved require 0 <= first <= a.value() and 0 <= second <= b.value()
  claim result.0.value() == first and result.1.value() == second

  var xs = take a.limbs, ys = take b.limbs
  pad(edit xs, ys.size)
  pad(edit ys, xs.size)

  spec (old_xs, old_ys) = (xs, ys)
  var x_carry = 0, y_carry = 0
  for at in 0..xs.size {
    spec x_done = limbs_value(old_xs[..at])
    spec y_done = limbs_value(old_ys[..at])

    // The limbs from `at` on are untouched, and those before it hold the new numbers so far.
    invariant xs[at..] == old_xs[at..] and ys[at..] == old_ys[at..]
    invariant is_worth(xs[..at], x_carry, @first(x_done, y_done))
    invariant is_worth(ys[..at], y_carry, @second(x_done, y_done))

    (x, y) = (i128(xs[at]), i128(ys[at]))
    new_x = i128(@p) * x - i128(@q) * y + x_carry
    new_y = i128(@s) * y - i128(@r) * x + y_carry

    proof big.prefix_value_step(old_xs, at)
    proof big.prefix_value_step(old_ys, at)
    proof limb_is_added(
      xs[..at],
      x_carry,
      @first(x_done, y_done),
      @first(x, y),
      u64.wrap(new_x),
      new_x >> 64,
    )
    proof limb_is_added(
      ys[..at],
      y_carry,
      @second(x_done, y_done),
      @second(x, y),
      u64.wrap(new_y),
      new_y >> 64,
    )
    (xs[at], x_carry) = (u64.wrap(new_x), Int(new_x >> 64))
    (ys[at], y_carry) = (u64.wrap(new_y), Int(new_y >> 64))
  }

  // Neither number has grown or gone below 0, so each fits in its limbs with no carry left over.
  proof {
    big.value_upper_bound(old_xs)
    big.value_upper_bound(old_ys)
    no_carry_is_left(xs, x_carry, first)
    no_carry_is_left(ys, y_carry, second)
  }

  (without_leading_zeros(xs), without_leading_zeros(ys))
}

fn pad(edit limbs: List<u64>, size: Int) {
  claim limbs.size == max(old limbs.size, size) and limbs_value(limbs) == limbs_value(old limbs)

  while limbs.size < size {
    proof big.value_after_push(limbs, 0)
    limbs.push(0)
  }
}

fn without_leading_zeros(take limbs: List<u64>) -> Nat {
  claim result.value() == limbs_value(old limbs)

  while limbs.last() == 0 {
    proof big.prefix_value_step(limbs, limbs.size - 1)
    _ = limbs.pop()
  }

  Nat { limbs }
}

// The claims above are written in terms of these definitions, which are never compiled.

inline spec fn Batch.first(self, a: Int, b: Int) -> Int { @p * a - @q * b }

inline spec fn Batch.second(self, a: Int, b: Int) -> Int { @s * b - @r * a }

inline spec fn Batch.is_reversible(self) -> Bool { @p * @s - @q * @r == 1 }

// The batch takes at least one step, and leaves both numbers positive.
spec fn Batch.suits(self, a: Int, b: Int) -> Bool {
  @is_reversible() and @q > 0 and @first(a, b) > 0 and @second(a, b) > 0
}

// The batch suits any two numbers that have these leading bits.
spec fn Batch.is_sure_of(self, a: Int, b: Int) -> Bool {
  @is_reversible() and @q > 0 and @first(a, b) > @q and @second(a, b) > @r
}
