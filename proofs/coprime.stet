// When two integers have no factor in common.

part of rational

pub spec fn are_coprime(a: Int, b: Int) -> Bool {
  opaque
  gcd(max(a, -a), max(b, -b)) == 1
}

pub proof fn reduced_is_coprime(top: Int, bottom: Int) {
  about is_reduced(top, bottom)
  claim is_reduced(top, bottom) == (bottom > 0 and are_coprime(top, bottom))
}

pub proof fn coprime_is_symmetric(a: Int, b: Int) {
  about are_coprime(a, b)
  claim are_coprime(a, b) == are_coprime(b, a)
}

// Two integers are coprime exactly if a sum of their multiples is 1, which is Bezout's identity.

spec fn multiples_making_gcd(a: Int, b: Int) -> (Int, Int) {
  opaque

  require a >= 0, b >= 0
  decreases b
  claim result.0 * a + result.1 * b == gcd(a, b)

  proof unfold gcd(a, b)

  if b == 0 { return (1, 0) }
  (x, y) = multiples_making_gcd(b, a % b)
  (y, x - a / b * y)
}

spec fn multiples_making_one(a: Int, b: Int) -> (Int, Int) {
  opaque

  require are_coprime(a, b)
  claim result.0 * a + result.1 * b == 1

  proof unfold are_coprime(a, b)

  (x, y) = multiples_making_gcd(max(a, -a), max(b, -b))
  (if a < 0 { -x } else { x }, if b < 0 { -y } else { y })
}

proof fn making_one_is_coprime(a: Int, b: Int, x: Int, y: Int) {
  require x * a + y * b == 1
  claim are_coprime(a, b)

  (m, n) = (max(a, -a), max(b, -b))
  (p, q) = (if a < 0 { -x } else { x }, if b < 0 { -y } else { y })
  common = gcd(m, n)
  gcd_divides(m, n)
  prove common * (p * (m / common) + q * (n / common)) == 1
}

pub proof fn factors_are_coprime(a: Int, b: Int, a_times: Int, b_times: Int) {
  require are_coprime(a * a_times, b * b_times)
  claim are_coprime(a, b)

  (x, y) = multiples_making_one(a * a_times, b * b_times)
  making_one_is_coprime(a, b, x * a_times, y * b_times)
}

pub proof fn product_is_coprime(a: Int, b: Int, c: Int) {
  require are_coprime(a, b), are_coprime(a, c)
  claim are_coprime(a, b * c)

  (w, x) = multiples_making_one(a, b)
  (y, z) = multiples_making_one(a, c)
  making_one_is_coprime(a, b * c, w + x * b * y, x * z)
}

pub proof fn multiple_keeps_coprime(a: Int, b: Int, times: Int) {
  require are_coprime(a, b)
  claim are_coprime(a, b + times * a)

  (x, y) = multiples_making_one(a, b)
  making_one_is_coprime(a, b + times * a, x - y * times, y)
}
