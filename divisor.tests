// Limbs such as these make long runs of carries, and leading bits that are nearly the same.
type Limb = zero | one | top_bit | all_bits | other(u64)
type Limbs = List<Limb> where it.size <= 6

fn number(limbs: Limbs) -> Nat {
  Nat.from_limbs(limbs.map(limb => match limb {
    :zero => u64(0)
    :one => 1
    :top_bit => 1 << 63
    :all_bits => u64.max_value()
    :other(bits) => bits
  }))
}

test "the divisor is the one that `big` finds" (left: Limbs, right: Limbs, shared_part: Limbs) {
  (a, b, factor) = (number(left), number(right), number(shared_part))
  expect greatest_common_divisor(a, b) == a.gcd(b)
  expect greatest_common_divisor(a, a.add(b)) == a.gcd(b)
  expect greatest_common_divisor(a.mul(factor), b.mul(factor)) == a.gcd(b).mul(factor)
}

// These take the most steps for their size. Two of them share the Fibonacci number whose position
// is the divisor of their positions.
test "Fibonacci numbers have the divisors that they should" {
  var numbers: List<Nat> = [Nat.zero(), Nat.from_u64(1)]
  for at in 2..=3000 { numbers.push(numbers[at - 1].add(numbers[at - 2])) }

  (i, j) = (each(0, 93, 94, 1800, 2999, 3000), each(0, 1, 186, 1200, 3000))
  expect greatest_common_divisor(numbers[i], numbers[j]) == numbers[i.gcd(j)]
}
