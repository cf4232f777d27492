// The laws of sums over lists.

part of rational

pub proof fn same_sum(a: [Rational], b: [Rational]) {
  require a.size == b.size, every index in 0..a.size { a[index] == b[index] }
  claim sum_of(a) == sum_of(b)
}

pub proof fn last_term_adds(terms: [Rational]) {
  require terms.size > 0
  claim sum_of(terms) == sum_of(terms[..terms.size - 1]).plus(terms[terms.size - 1])
}

pub proof fn sums_join(a: [Rational], b: [Rational]) {
  decreases b.size
  claim sum_of(a + b) == sum_of(a).plus(sum_of(b))

  if b.size == 0 {
    adding_zero_changes_nothing(sum_of(a))
  } else {
    rest = b[..b.size - 1]
    sums_join(a, rest)
    last_term_adds(a + b)
    sums_swap(sum_of(a), sum_of(rest), b[b.size - 1])
  }
}

proof fn any_term_adds(terms: [Rational], at: Int) {
  require 0 <= at < terms.size
  claim sum_of(terms) == sum_of(terms.without(at)).plus(terms[at])

  (before, after) = (terms[..at], terms[at + 1..])
  sums_join(terms[..at + 1], after)
  last_term_adds(terms[..at + 1])
  sums_join(before, after)
  sums_swap(sum_of(before), sum_of(after), terms[at])
}

pub proof fn sum_ignores_order(a: [Rational], b: [Rational]) {
  require is_permutation(a, b)
  decreases a.size
  claim sum_of(a) == sum_of(b)

  if a.size > 0 {
    last = a.size - 1
    if b.find_where(term => term == a[last]) is some(at) {
      any_term_adds(a, last)
      sum_ignores_order(a.without(last), b.without(at))
    }
  }
}

proof fn first_sums_are_in_order(a: [Rational], b: [Rational], count: Int) {
  require 0 <= count <= a.size,
    a.size == b.size,
    every index in 0..a.size { a[index].at_most(b[index]) }
  decreases count
  claim sum_of_first(count, a).at_most(sum_of_first(count, b))
  claim if sum_of_first(count, a) == sum_of_first(count, b) {
    every index in 0..count { a[index] == b[index] }
  }

  if count > 0 {
    last = count - 1
    first_sums_are_in_order(a, b, last)
    as_integers([sum_of_first(last, a), sum_of_first(last, b), a[last], b[last]], [], [])
  }
}

pub proof fn sums_are_in_order(a: [Rational], b: [Rational]) {
  require a.size == b.size, every index in 0..a.size { a[index].at_most(b[index]) }
  claim sum_of(a).at_most(sum_of(b))
  claim if sum_of(a) == sum_of(b) {
    every index in 0..a.size { a[index] == b[index] }
  }

  first_sums_are_in_order(a, b, a.size)
}

pub proof fn zeros_add_nothing(terms: [Rational], count: Int) {
  require 0 <= count <= terms.size, every term in terms { term == zero() }
  decreases count
  claim sum_of_first(count, terms) == zero()

  if count > 0 { zeros_add_nothing(terms, count - 1) }
}

// Each term of `after` has moved on from `before` at its own rate.
pub proof fn rates_add_up(
  before: [Rational],
  rates: [Rational],
  after: [Rational],
  step: Rational,
  count: Int,
) {
  require 0 <= count <= after.size, before.size == after.size, rates.size == after.size
  require every index in 0..after.size {
    after[index] == before[index].plus(rates[index].times(step))
  }

  decreases count
  claim sum_of_first(count, after)
    == sum_of_first(count, before).plus(sum_of_first(count, rates).times(step))

  if count == 0 {
    times_zero_is_zero(step)
  } else {
    last = count - 1
    rates_add_up(before, rates, after, step, last)
    products_distribute(step, sum_of_first(last, rates), rates[last])
    sums_regroup(
      sum_of_first(last, before),
      sum_of_first(last, rates).times(step),
      before[last],
      rates[last].times(step),
    )
  }
}

// `after` has `extra` in place of some zeros in `before`.
pub proof fn extra_terms_add(before: [Rational], after: [Rational], extra: [Rational], start: Int) {
  spec end = start + extra.size

  require before.size == after.size, 0 <= start, end <= after.size
  require every index in 0..after.size {
    if start <= index < end {
      before[index] == zero() and after[index] == extra[index - start]
    } else {
      after[index] == before[index]
    }
  }

  claim sum_of(after) == sum_of(before).plus(sum_of(extra))

  (early, late) = (before[..start], before[end..])
  sums_join(early, before[start..end])
  sums_join(early + before[start..end], late)
  sums_join(early, extra)
  sums_join(early + extra, late)
  zeros_add_nothing(before[start..end], extra.size)
  adding_zero_changes_nothing(sum_of(early))
  sums_swap(sum_of(early), sum_of(extra), sum_of(late))
}
