// Greatest common divisors. Lowest terms depend on them, and the one in `big` isn't proved.

import big { Integer, Nat }

part proofs/divisors

pub spec fn divides(divisor: Int, multiple: Int) -> Bool { divisor > 0 and multiple % divisor == 0 }

// Euclid's definition.
pub spec fn gcd_of(a: Int, b: Int) -> Int {
  opaque

  decreases b.abs()
  claim result >= 0

  if b == 0 { a.abs() } else { gcd_of(b, a % b) }
}

pub fn gcd(a: Integer, b: Integer) -> Integer {
  claim result.value() == gcd_of(a.value(), b.value())

  if small_gcd(a, b) is some(found) { return Integer.from_int(found) }

  var pair = Pair.of(copy a, copy b)
  while not pair.low.is_zero() {
    // The pair shrinks, and keeps its greatest common divisor.
    invariant pair.gcd() == gcd_of(a.value(), b.value())
    decreases pair.low.value()

    if small_gcd(pair.high, pair.low) is some(found) { return Integer.from_int(found) }
    pair = if pair.leap() is some(next) and next.low.compare(pair.low) < 0 {
      next
    } else {
      pair.step()
    }
  }

  pair.high
}

// Returns none if either number is too large for an Int's `gcd`.
fn small_gcd(a: Integer, b: Integer) -> Int? {
  claim if result is some(found) { found == gcd_of(a.value(), b.value()) }

  int_gcd(try a.to_int(), try b.to_int())
}

// Returns none if either is the lowest Int, which has no opposite.
pub fn int_gcd(x: Int, y: Int) -> Int? {
  claim if result is some(found) { found == gcd_of(x, y) }

  if x == Int.min_value() or y == Int.min_value() { return none }
  found = x.gcd(y)
  proof gcd_divides(x, y)
  proof divides_gcd(found, x, y)
  found
}

type Pair { high: Integer, low: Integer }
  claim 0 <= @low.value() <= @high.value()

spec fn Pair.gcd(self) -> Int { gcd_of(@high.value(), @low.value()) }

fn Pair.of(take a: Integer, take b: Integer) -> Pair {
  claim result.gcd() == gcd_of((old a).value(), (old b).value())

  proof gcd_ignores_order_and_signs(a.value(), b.value())
  (x, y) = (a.magnitude.to_integer(), b.magnitude.to_integer())
  if x.compare(y) < 0 { Pair { high: y, low: x } } else { Pair { high: x, low: y } }
}

// Takes one step of Euclid's algorithm.
fn Pair.step(take self) -> Pair {
  proved require @low.value() > 0
  claim result.gcd() == (old self).gcd() and result.low.value() < (old self).low.value()

  division = @high.magnitude.div_rem(@low.magnitude) else panic("the lower number isn't 0")
  Pair { high: @low, low: division.remainder.to_integer() }
}

// Takes many steps at once, as Lehmer does, by working them out on the leading bits alone. A step
// with a wrong quotient still keeps the divisor, so those bits only affect the speed. Returns none
// if they give no step.
fn Pair.leap(self) -> Pair? {
  claim if result is some(next) { next.gcd() == @gcd() }

  dropped = max(@high.magnitude.bit_length() - 124, 0)
  (high, low) = (wide_bits_from(@high.magnitude, dropped), wide_bits_from(@low.magnitude, dropped))
  var mix = Mix { a: 1, b: 0, c: 0, d: 1 }
  for _ in 0..2 { mix = mix.advanced(high, low) else break }
  if mix.b == 0 { return none }

  proof gcd_survives_mixing(@high.value(), @low.value(), mix.a, mix.b, mix.c, mix.d)
  Pair.of(
    @high.mul_int(mix.a).add(@low.mul_int(mix.b)),
    @high.mul_int(mix.c).add(@low.mul_int(mix.d)),
  )
}

// Some steps of Euclid's algorithm, which lead to a * high + b * low and c * high + d * low.
type Mix { a: Int, b: Int, c: Int, d: Int }
  claim (@a * @d - @b * @c).abs() == 1

// Adds the steps that drop about 31 more bits. Returns none if they wouldn't fit.
fn Mix.advanced(self, high: i128, low: i128) -> Mix? {
  // The products overflow, but what's left of them fits.
  wide_x = (i128(@a) *% high) +% (i128(@b) *% low)
  wide_y = (i128(@c) *% high) +% (i128(@d) *% low)
  dropped = 64 - (try u64.of(wide_x >> 63)).leading_zeros()
  var x = try Int.of(wide_x >> dropped), y = try Int.of(wide_y >> dropped)
  var a = @a, b = @b, c = @c, d = @d
  while y > 1 << 32 {
    // Each step flips the determinant's sign, whatever its quotient, so the mix can be undone.
    invariant (a * d - b * c).abs() == 1
    decreases y

    (quotient, remainder) = (x / y, x % y)
    next_c = try a.checked_sub(try quotient.checked_mul(c))
    next_d = try b.checked_sub(try quotient.checked_mul(d))
    a = replace(edit c, next_c)
    b = replace(edit d, next_d)
    x = replace(edit y, remainder)
  }

  Mix { a, b, c, d }
}

// Returns the 124 bits that start at this one.
fn wide_bits_from(number: Nat, first: Size) -> i128 {
  (i128(bits_from(number, first + 62)) << 62) + bits_from(number, first)
}

// Returns the 62 bits that start at this one.
fn bits_from(number: Nat, first: Int) -> Int {
  require first >= 0
  claim 0 <= result < 1 << 62

  (limb, bit) = (first / 64, first % 64)
  (lower, upper) = (number.limbs.get(limb) else 0, number.limbs.get(limb + 1) else 0)
  Int(((lower >> bit) | ((upper <<% 1) <<% (63 - bit))) % (1 << 62))
}
