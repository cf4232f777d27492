// The laws of sums over lists.

part of rational

proof fn same_terms_same_sum(a: [Rational], b: [Rational], count: Int) {
  require 0 <= count <= a.size, count <= b.size, every index in 0..count { a[index] == b[index] }
  decreases count
  claim sum_of_first(count, a) == sum_of_first(count, b)

  if count > 0 { same_terms_same_sum(a, b, count - 1) }
}

pub proof fn same_sum(a: [Rational], b: [Rational]) {
  require a.size == b.size, every index in 0..a.size { a[index] == b[index] }
  claim sum_of(a) == sum_of(b)

  same_terms_same_sum(a, b, a.size)
}

pub proof fn last_term_adds(terms: [Rational]) {
  require terms.size > 0
  claim sum_of(terms) == sum_of(terms[..terms.size - 1]).plus(terms[terms.size - 1])

  same_terms_same_sum(terms, terms[..terms.size - 1], terms.size - 1)
}

pub proof fn sums_swap(a: Rational, b: Rational, c: Rational) {
  claim a.plus(b).plus(c).equals(a.plus(b.plus(c)))
  claim a.plus(b).plus(c).equals(a.plus(c).plus(b))

  as_integers([a, b, c], [], [])
}

pub proof fn sums_join(a: [Rational], b: [Rational]) {
  decreases b.size
  claim sum_of(a + b) == sum_of(a).plus(sum_of(b))

  if b.size == 0 {
    zero_laws(sum_of(a))
  } else {
    rest = b[..b.size - 1]
    sums_join(a, rest)
    last_term_adds(b)
    last_term_adds(a + b)
    prove (a + b)[..a.size + rest.size] == a + rest
    sums_swap(sum_of(a), sum_of(rest), b[b.size - 1])
  }
}

proof fn any_term_adds(terms: [Rational], at: Int) {
  require 0 <= at < terms.size
  claim sum_of(terms) == sum_of(terms.without(at)).plus(terms[at])

  (before, after) = (terms[..at], terms[at + 1..])
  prove terms == terms[..at + 1] + after and terms.without(at) == before + after
  sums_join(terms[..at + 1], after)
  last_term_adds(terms[..at + 1])
  sums_join(before, after)
  sums_swap(sum_of(before), sum_of(after), terms[at])
}

pub proof fn sum_ignores_order(a: [Rational], b: [Rational]) {
  require is_permutation(a, b)
  decreases a.size
  claim sum_of(a) == sum_of(b)

  permutation_size(a, b)
  if a.size > 0 {
    last = a.size - 1
    permutation_count_of(a, b, a[last])
    prove b.has(a[last])
    if b.find_where(term => term == a[last]) is some(at) {
      any_term_adds(a, last)
      any_term_adds(b, at)
      sum_ignores_order(a.without(last), b.without(at))
    }
  }
}
