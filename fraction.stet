// Exact fractions of any size.

import big { Integer }
import decimal
import ./divisors { divides, gcd, gcd_of }
import ./sums

part notation, scaling, proofs/notation

// A fraction is always in its lowest terms, so `==` compares values. It isn't Ordered, because `<`
// would compare the numerators alone. Use `compare`.
pub type Fraction { pub readonly numerator: Integer, pub readonly denominator: Integer }
  claim @denominator.value() > 0 and gcd_of(@numerator.value(), @denominator.value()) == 1

Fraction is Equal

// Two fractions are `==` just if they have the same value.
pub proof fn Fraction.equals_by_value(self, other: Fraction) {
  claim (self == other) == @is_ratio(other.top(), other.bottom())

  divisors.gcd_scales(@top(), @bottom(), other.bottom())
  divisors.gcd_scales(other.top(), other.bottom(), @bottom())
  @numerator.equals_by_value(other.numerator)
  @denominator.equals_by_value(other.denominator)
}

// Prints as "3" or "-1/4".
pub Fraction is Shown {
  fn text(self) -> Text {
    if @denominator == Integer.from_int(1) { "{@numerator}" } else { "{@numerator}/{@denominator}" }
  }
}

// The numerator and the denominator, as claims see them.
pub spec fn Fraction.top(self) -> Int { @numerator.value() }
pub spec fn Fraction.bottom(self) -> Int { @denominator.value() }

// Whether this fraction is exactly top / bottom.
pub spec fn Fraction.is_ratio(self, top: Int, bottom: Int) -> Bool {
  bottom != 0 and @top() * bottom == top * @bottom()
}

pub spec fn Fraction.is_below(self, other: Fraction) -> Bool {
  @top() * other.bottom() < other.top() * @bottom()
}

pub spec fn Fraction.is_probability(self) -> Bool { 0 <= @top() <= @bottom() }

pub spec fn Fraction.is_among(self, others: [Fraction]) -> Bool {
  any other in others { not @is_below(other) and not other.is_below(self) }
}

// Whether none of the points is strictly between the two.
pub spec fn none_between(points: [Fraction], low: Fraction, high: Fraction) -> Bool {
  every point in points { not (low.is_below(point) and point.is_below(high)) }
}

// Whether none of the points is at either of the two, or between them.
pub spec fn share_a_gap(points: [Fraction], a: Fraction, b: Fraction) -> Bool {
  not a.is_among(points)
    and not b.is_among(points)
    and none_between(points, a, b)
    and none_between(points, b, a)
}

pub fn Fraction.from_int(whole: Int) -> Fraction {
  claim result.top() == whole and result.bottom() == 1

  Fraction { numerator: Integer.from_int(whole), denominator: Integer.from_int(1) }
}

// Returns numerator / denominator, or none if the denominator is 0.
pub fn Fraction.of(numerator: Int, denominator: Int) -> Fraction? {
  claim (result is none) == (denominator == 0)
  claim if result is some(ratio) { ratio.is_ratio(numerator, denominator) }

  Fraction.of_big(Integer.from_int(numerator), Integer.from_int(denominator))
}

// The same as `of`, for whole numbers of any size.
pub fn Fraction.of_big(numerator: Integer, denominator: Integer) -> Fraction? {
  claim (result is none) == (denominator.value() == 0)
  claim if result is some(ratio) { ratio.is_ratio(numerator.value(), denominator.value()) }

  if denominator.is_zero() { return none }
  if denominator.negative {
    reduce(numerator.neg(), denominator.neg())
  } else {
    reduce(numerator, denominator)
  }
}

pub fn Fraction.add(self, other: Fraction) -> Fraction {
  claim result.is_ratio(
    @top() * other.bottom() + other.top() * @bottom(),
    @bottom() * other.bottom(),
  )

  numerator = @numerator.mul(other.denominator).add(other.numerator.mul(@denominator))
  reduce(numerator, multiply_denominators(@denominator, other.denominator))
}

pub fn Fraction.sub(self, other: Fraction) -> Fraction {
  claim result.is_ratio(
    @top() * other.bottom() - other.top() * @bottom(),
    @bottom() * other.bottom(),
  )

  numerator = @numerator.mul(other.denominator).sub(other.numerator.mul(@denominator))
  reduce(numerator, multiply_denominators(@denominator, other.denominator))
}

pub fn Fraction.mul(self, other: Fraction) -> Fraction {
  claim result.is_ratio(@top() * other.top(), @bottom() * other.bottom())

  reduce(@numerator.mul(other.numerator), multiply_denominators(@denominator, other.denominator))
}

// Returns none if the divisor is 0.
pub fn Fraction.div(self, divisor: Fraction) -> Fraction? {
  claim (result is none) == (divisor.top() == 0)
  claim if result is some(quotient) {
    quotient.is_ratio(@top() * divisor.bottom(), @bottom() * divisor.top())
  }

  Fraction.of_big(@numerator.mul(divisor.denominator), @denominator.mul(divisor.numerator))
}

// Returns -1, 0 or 1, as this fraction is less than, equal to or greater than the other.
pub fn Fraction.compare(self, other: Fraction) -> Int {
  claim result == if @is_below(other) { -1 } else if other.is_below(self) { 1 } else { 0 }

  @numerator.mul(other.denominator).compare(other.numerator.mul(@denominator))
}

internal fn Fraction.is_zero(self) -> Bool {
  claim result == (@top() == 0)

  @numerator.is_zero()
}

internal fn Fraction.is_one(self) -> Bool {
  claim result == (@top() == @bottom())

  @numerator.compare(@denominator) == 0
}

internal fn highest(fractions: [Fraction]) -> Fraction {
  proved require fractions.size > 0
  claim fractions.has(result) and every each in fractions { not result.is_below(each) }

  var best = 0
  for at, each in fractions {
    invariant 0 <= best < fractions.size
      and every k in 0..at { not fractions[best].is_below(fractions[k]) }

    if each.compare(fractions[best]) > 0 { best = at }
  }

  fractions[best]
}

// Writes the fraction as a decimal for people to read, with a half rounded away from 0.
pub fn Fraction.to_fixed(self, places: Size) -> Text {
  shifted = @numerator.mul(Integer.from_int(10).pow(places))
  units = shifted.div_rounded(@denominator, :half_up) else panic("a denominator is never 0")
  digits = units.magnitude.decimal().pad_start(places + 1, '0')
  point = digits.size - places
  whole = if units.negative { "-{digits[..point]}" } else { "{digits[..point]}" }
  if places == 0 { whole } else { "{whole}.{digits[point..]}" }
}

// Returns the nearest float, or none if that would be infinite.
pub fn Fraction.to_float(self) -> F64? { @numerator.divide_to_float(@denominator) }

// Returns numerator / denominator in its lowest terms.
internal fn reduce(numerator: Integer, denominator: Integer) -> Fraction {
  proved require denominator.value() > 0
  claim result.is_ratio(numerator.value(), denominator.value())

  spec common = gcd_of(numerator.value(), denominator.value())
  (top, bottom) = cancel(numerator, denominator)

  // A positive denominator stays positive when it's divided by a positive number.
  proof scaling_keeps_order(bottom.value(), 0, common)
  proof divisors.gcd_scales(top.value(), bottom.value(), common)
  Fraction { numerator: top, denominator: bottom }
}

// Divides both numbers by their greatest common divisor. Most fit in an Int, which is quicker.
fn cancel(a: Integer, b: Integer) -> (Integer, Integer) {
  proved require b.value() > 0
  spec divisor = gcd_of(a.value(), b.value())
  claim divisor > 0
    and result.0.value() * divisor == a.value()
    and result.1.value() * divisor == b.value()

  proof divisors.gcd_divides(a.value(), b.value())
  if a.to_int() is some(x) and b.to_int() is some(y) and divisors.int_gcd(x, y) is some(small) {
    return (Integer.from_int(x / small), Integer.from_int(y / small))
  }

  common = gcd(a, b)
  (divide_exactly(a, common), divide_exactly(b, common))
}

// Saying once that the product is positive saves each caller's proof a long search.
internal fn multiply_denominators(a: Integer, b: Integer) -> Integer {
  proved require a.value() > 0 and b.value() > 0
  claim result.value() == a.value() * b.value() and result.value() > 0

  a.mul(b)
}

fn divide_exactly(multiple: Integer, divisor: Integer) -> Integer {
  proved require divides(divisor.value(), multiple.value())
  claim result.value() * divisor.value() == multiple.value()

  division = multiple.div_rem_truncated(divisor) else panic("a divisor is never 0")
  division.quotient
}

internal proof fn order_is_transitive(a: Fraction, b: Fraction, c: Fraction) {
  claim if not b.is_below(a) and b.is_below(c) { a.is_below(c) }
}
