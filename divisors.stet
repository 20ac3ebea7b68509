// Greatest common divisors. Lowest terms depend on them, and the one in `big` isn't proved.

import big { Integer, Nat }

part proofs/divisors

pub spec fn divides(divisor: Int, multiple: Int) -> Bool { divisor > 0 and multiple % divisor == 0 }

// Euclid's definition.
pub spec fn gcd_of(a: Int, b: Int) -> Int {
  opaque

  decreases b.abs()
  claim result >= 0

  if b == 0 { a.abs() } else { gcd_of(b, a % b) }
}

pub fn gcd(a: Integer, b: Integer) -> Integer {
  claim result.value() == gcd_of(a.value(), b.value())

  if small_gcd(a, b) is some(found) { return Integer.from_int(found) }

  var pair = Pair.of(a, b)
  while not pair.low.is_zero() {
    invariant pair.gcd() == gcd_of(a.value(), b.value())
    decreases pair.low.value()

    if small_gcd(pair.high, pair.low) is some(found) { return Integer.from_int(found) }
    pair = if pair.leap() is some(next) and next.low.compare(pair.low) < 0 {
      next
    } else {
      pair.step()
    }
  }

  pair.high
}

// Returns none if either number is too large for an Int's `gcd`.
fn small_gcd(a: Integer, b: Integer) -> Int? {
  claim if result is some(found) { found == gcd_of(a.value(), b.value()) }

  (x, y) = (try a.to_int(), try b.to_int())
  if x == Int.min_value() or y == Int.min_value() { return none }
  found = x.gcd(y)
  proof gcd_divides(x, y)
  proof divides_gcd(found, x, y)
  proof divisor_is_no_larger(gcd_of(x, y), x)
  proof divisor_is_no_larger(gcd_of(x, y), y)
  prove if found > 0 { found % gcd_of(x, y) == 0 }
  proof divisor_is_no_larger(gcd_of(x, y), found)
  proof divisor_is_no_larger(found, gcd_of(x, y))
  found
}

type Pair { high: Integer, low: Integer }
  claim 0 <= @low.value() <= @high.value()

spec fn Pair.gcd(self) -> Int { gcd_of(@high.value(), @low.value()) }

fn Pair.of(take a: Integer, take b: Integer) -> Pair {
  claim result.gcd() == gcd_of((old a).value(), (old b).value())

  proof gcd_ignores_order_and_signs(a.value(), b.value())
  (x, y) = (a.magnitude.to_integer(), b.magnitude.to_integer())
  if x.compare(y) < 0 { Pair { high: y, low: x } } else { Pair { high: x, low: y } }
}

// Takes one step of Euclid's algorithm.
fn Pair.step(take self) -> Pair {
  proved require @low.value() > 0
  claim result.gcd() == (old self).gcd() and result.low.value() < (old self).low.value()

  division = @high.magnitude.div_rem(@low.magnitude) else panic("the lower number isn't 0")
  Pair { high: @low, low: division.remainder.to_integer() }
}

// Takes many steps at once, as Lehmer does, by working them out on the leading bits alone. A step
// with a wrong quotient still keeps the divisor, so those bits only affect the speed. Returns none
// if they give no step.
fn Pair.leap(self) -> Pair? {
  claim if result is some(next) { next.gcd() == @gcd() }

  dropped = try Size.of(@high.magnitude.bit_length() - 62)
  var x = bits_from(@high.magnitude, dropped), y = bits_from(@low.magnitude, dropped)

  // The steps so far lead to a * high + b * low and c * high + d * low.
  var a = 1, b = 0, c = 0, d = 1
  while y > 1 << 31 {
    invariant (a * d - b * c).abs() == 1
    decreases y

    quotient = x / y
    next_c = try a.checked_sub(try quotient.checked_mul(c))
    next_d = try b.checked_sub(try quotient.checked_mul(d))
    a = replace(edit c, next_c)
    b = replace(edit d, next_d)
    remainder = x % y
    x = replace(edit y, remainder)
  }

  if b == 0 { return none }
  proof gcd_survives_mixing(@high.value(), @low.value(), a, b, c, d)
  Pair.of(@high.mul_int(a).add(@low.mul_int(b)), @high.mul_int(c).add(@low.mul_int(d)))
}

// Returns the 62 bits that start at this one.
fn bits_from(number: Nat, first: Size) -> Int {
  claim result >= 0

  (limb, bit) = (first / 64, first % 64)
  (lower, upper) = (number.limbs.get(limb) else 0, number.limbs.get(limb + 1) else 0)
  Int(((lower >> bit) | ((upper <<% 1) <<% (63 - bit))) % (1 << 62))
}
