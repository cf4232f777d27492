// Exact fractions of any size. The cheapest split often has shares such as 100/3, so with floats or
// decimals the shares wouldn't add up, and a pool would depend on the order of its sources.

part proofs/fraction

import big { Integer }
import decimal
import system
import type_parts { Nothing }
import ./divisor { greatest_common_divisor }
import ./rational as laws {
  Rational, common_factor, is_reduced, ratio, signed_ratio, sum_of, sum_of_first, zero,
}

// Without a limit, text as short as "1e99999999999" would fill the memory. Every float is within
// it.
const max_exponent = 5_000

// A fraction is kept in its lowest terms, so `==` compares values.
pub type Fraction { pub readonly numerator: Integer, pub readonly denominator: Integer }
  claim @denominator.value() > 0
  claim is_reduced(@numerator.value(), @denominator.value())

Fraction is Equal

// The number that the fraction stands for, for claims to use.
internal spec fn Fraction.value(self) -> Rational {
  ratio(@numerator.value(), @denominator.value())
}

pub proof fn Fraction.equals_by_value(self, other: Fraction) {
  claim (self == other) == (@value() == other.value())

  @numerator.equals_by_value(other.numerator)
  @denominator.equals_by_value(other.denominator)
}

pub spec fn values(fractions: [Fraction]) -> [Rational] {
  opaque

  claim result.size == fractions.size
  claim every index in 0..fractions.size { result[index] == fractions[index].value() }

  fractions.map(each => each.value())
}

// The fraction is top / bottom, with their common factor taken out of both.
spec fn Fraction.is_reduced_from(self, top: Int, bottom: Int) -> Bool {
  common = common_factor(top, bottom)
  @numerator.value() * common == top and @denominator.value() * common == bottom
}

pub fn Fraction.new(numerator: Int, denominator: Int = 1) -> Fraction {
  require denominator != 0
  claim result.value() == signed_ratio(numerator, denominator)

  Fraction.of_integers(Integer.from_int(numerator), Integer.from_int(denominator))
}

pub fn Fraction.of_integers(numerator: Integer, denominator: Integer) -> Fraction {
  require not denominator.is_zero()
  claim result.value() == signed_ratio(numerator.value(), denominator.value())
  claim result.is_reduced_from(numerator.value(), denominator.value())

  common = Integer.from_sign_and_magnitude(
    denominator.negative,
    greatest_common_divisor(numerator.magnitude, denominator.magnitude),
  )

  proof laws.common_factor_divides(numerator.value(), denominator.value(), common.value())
  top = divide_exactly(numerator, common)
  bottom = divide_exactly(denominator, common)
  proof laws.quotients_are_reduced(
    numerator.value(),
    denominator.value(),
    common.value(),
    top.value(),
    bottom.value(),
  )
  proof laws.factor_cancels(top.value(), bottom.value(), common.value())
  Fraction { numerator: top, denominator: bottom }
}

fn divide_exactly(number: Integer, factor: Integer) -> Integer {
  proved require factor.value() != 0 and number.value() % factor.value() == 0
  claim result.value() * factor.value() == number.value()

  if factor.to_int() == 1 { return number }
  (number.div_rem_truncated(factor) else panic("a common factor isn't 0")).quotient
}

// Finding a common factor of two long numbers is by far the slowest step in a pool. So `add` and
// `mul` only look for one where it could be, as in Knuth's Seminumerical Algorithms, 4.5.1. If
// either fraction is short, that takes time in proportion to the other's length. Both
// return at once for a 0, which most of a straight piece's terms are.
pub fn Fraction.add(self, other: Fraction) -> Fraction {
  claim result.value() == @value().plus(other.value())

  proof laws.adding_zero_changes_nothing(@value())
  proof laws.adding_zero_changes_nothing(other.value())
  if @is_zero() { return other }
  if other.is_zero() { return self }

  common = greatest_common_divisor(@denominator.magnitude, other.denominator.magnitude).to_integer()
  proof laws.common_factor_divides(@denominator.value(), other.denominator.value(), common.value())
  mine = divide_exactly(@denominator, common)
  theirs = divide_exactly(other.denominator, common)

  // The sum is this over mine * theirs, which have no factor in common with its numerator.
  scaled = Fraction.of_integers(@numerator.mul(theirs).add(other.numerator.mul(mine)), common)
  proof sum_is_reduced(self, other, common.value(), mine.value(), theirs.value(), scaled)
  Fraction { numerator: scaled.numerator, denominator: scaled.denominator.mul(mine).mul(theirs) }
}

pub fn Fraction.neg(self) -> Fraction {
  claim result.value() == zero().minus(@value())

  proof laws.ratio_minus(0, 1, @numerator.value(), @denominator.value())
  Fraction { numerator: @numerator.neg(), denominator: @denominator }
}

pub fn Fraction.sub(self, other: Fraction) -> Fraction {
  claim result.value() == @value().minus(other.value())

  proof laws.minus_adds_the_opposite(@value(), other.value())
  @add(other.neg())
}

pub fn Fraction.mul(self, other: Fraction) -> Fraction {
  claim result.value() == @value().times(other.value())

  proof laws.times_zero_is_zero(@value())
  proof laws.times_zero_is_zero(other.value())
  if @is_zero() { return self }
  if other.is_zero() { return other }

  // A numerator can only have a factor in common with the other fraction's denominator.
  left = Fraction.of_integers(@numerator, other.denominator)
  right = Fraction.of_integers(other.numerator, @denominator)
  proof product_is_reduced(self, other, left, right)
  Fraction {
    numerator: left.numerator.mul(right.numerator),
    denominator: left.denominator.mul(right.denominator),
  }
}

pub fn Fraction.div(self, divisor: Fraction) -> Fraction {
  require not divisor.is_zero()
  claim result.value().times(divisor.value()) == @value()
  claim result.value() == @value().divided_by(divisor.value())

  top = Integer.from_sign_and_magnitude(divisor.numerator.negative, divisor.denominator.magnitude)
  bottom = divisor.numerator.abs()
  proof inverse_divides(self, divisor, top.value(), bottom.value())
  @mul(Fraction { numerator: top, denominator: bottom })
}

// Terms with different denominators have a sum as long as all of them together, and a running total
// would go through that length for each term. So they're added up in eight groups. Two would be
// slower, since the time to find a common factor goes by the square of the shorter number's length.
pub fn Fraction.sum(terms: [Fraction]) -> Fraction {
  // allow(deep-input): each call has an eighth of its caller's terms, rounded up.
  decreases terms.size
  claim result.value() == sum_of(values(terms))

  var total = Fraction(0), done = 0
  while done < terms.size {
    invariant total.value() == sum_of(values(terms)[..done])

    end = min(done + terms.size.ceil_div(8), terms.size)
    group = terms[done..end]
    proof laws.sums_join(values(terms)[..done], values(group))
    proof laws.same_sum(values(terms)[..end], values(terms)[..done] + values(group))
    proof laws.adding_zero_changes_nothing(group[0].value())
    total = if group is [only] { total.add(only) } else { total.add(Fraction.sum(group)) }
    done = end
  }

  total
}

// Returns -1, 0 or 1, as this fraction is less than, equal to or greater than the other.
pub fn Fraction.compare(self, other: Fraction) -> Int {
  claim (result < 0) == @value().below(other.value())
  claim (result == 0) == (@value() == other.value())
  claim (result > 0) == other.value().below(@value())

  proof parts_compare(self, other)
  @numerator.mul(other.denominator).compare(other.numerator.mul(@denominator))
}

pub fn Fraction.is_less_than(self, other: Fraction) -> Bool {
  claim result == @value().below(other.value())

  @compare(other) < 0
}

pub fn Fraction.is_at_most(self, other: Fraction) -> Bool {
  claim result == @value().at_most(other.value())

  @compare(other) <= 0
}

pub fn Fraction.is_zero(self) -> Bool {
  claim result == (@value() == zero())

  @numerator.is_zero()
}

pub fn Fraction.is_negative(self) -> Bool {
  claim result == @value().below(zero())

  @is_less_than(Fraction(0))
}

pub fn Fraction.min(self, other: Fraction) -> Fraction {
  claim result.value() == @value().min(other.value())

  if @is_at_most(other) { self } else { other }
}

pub fn Fraction.max(self, other: Fraction) -> Fraction {
  claim result.value() == @value().max(other.value())

  if @is_at_most(other) { other } else { self }
}

// Reads text such as "12", "-0.25", "1.5e-3" or "100/3", exactly. Returns none for anything else,
// or for an exponent beyond 5,000 either way.
pub fn Fraction.read(text: Str) -> Fraction? {
  (before, after) = text.cut('/')
  below = after else return read_decimal(text)
  denominator = try read_integer(below)
  if denominator.is_zero() { return none }
  Fraction.of_integers(try read_integer(before), denominator)
}

fn read_integer(text: Str) -> Integer? { Integer.parse_decimal(text, system.no_limit) }

fn read_decimal(text: Str) -> Fraction? {
  written = try decimal.split(text)
  if written.exponent.abs() > max_exponent { return none }
  digits = try read_integer(written.digits())
  signed = if written.is_negative { digits.neg() } else { digits }
  Fraction.of_integers(
    signed.mul(power_of_ten(max(written.scale(), 0))),
    power_of_ten(max(-written.scale(), 0)),
  )
}

fn power_of_ten(exponent: Size) -> Integer { Integer.from_int(10).pow(exponent) }

// Returns the decimal that the float prints as, so 0.1 is 1/10. Its binary value is slightly off
// that, which could put a false bend in a straight line. Returns none for an infinity or NaN.
pub fn Fraction.from_float(number: F64) -> Fraction? { read_decimal("{number}") }

// Returns the nearest float, or none if the fraction is too large for one.
pub fn Fraction.to_float(self) -> F64? { @numerator.divide_to_float(@denominator) }

// Rounds to this many decimal places, with a tie going to the even digit.
pub fn Fraction.to_fixed(self, places: Size) -> Text {
  scaled = @numerator.mul(power_of_ten(places)).div_rounded(@denominator, :half_even)
    else panic("a denominator isn't 0")
  sign = if scaled.negative { "-" } else { "" }
  digits = scaled.magnitude.decimal().pad_start(places + 1, '0')
  if places == 0 { return "{sign}{digits}" }
  point = digits.size - places
  "{sign}{digits[..point]}.{digits[point..]}"
}

// A fraction prints exactly: as a decimal if it has one that ends, and otherwise as in "100/3".
pub Fraction is Shown, FromText {
  fn text(self) -> Text {
    // A denominator has fewer factors of 2 or 5 than it has bits.
    places = @denominator.magnitude.bit_length()
    ends = power_of_ten(places).div_rem_floor(@denominator) is some(division)
      and division.remainder.is_zero()
    if not ends { return "{@numerator}/{@denominator}" }

    var digits = @to_fixed(places)
    while digits.ends_with("0") { _ = digits.pop() }
    digits.trim_suffix(".")
  }

  fn read(text: Str) -> Fraction? { Fraction.read(text) }
}

// Where a Fraction is expected, a literal such as "0.25" is one. A bad one stops the build.
pub Fraction is FromLiteral<()> {
  fn plan(pieces: [Str], _known: [Nothing?]) -> Fraction fails Refused {
    Fraction.read(pieces[0]) else fail Refused { message: "write a number such as 2.5 or 100/3" }
  }

  fn fill(plan: Fraction, .._holes: ()) -> Fraction { plan }
}
