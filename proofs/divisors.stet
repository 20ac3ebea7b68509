// Lemmas about divisors.

part of divisors

pub proof fn divides_mix(divisor: Int, a: Int, b: Int, a_factor: Int, b_factor: Int) {
  claim if divides(divisor, a) and divides(divisor, b) {
    divides(divisor, a_factor * a + b_factor * b)
  }
}

pub proof fn gcd_divides(a: Int, b: Int) {
  decreases b.abs()
  claim if a == 0 and b == 0 {
    gcd_of(a, b) == 0
  } else {
    divides(gcd_of(a, b), a) and divides(gcd_of(a, b), b)
  }

  if b != 0 { gcd_divides(b, a % b) }
}

proof fn divides_gcd(divisor: Int, a: Int, b: Int) {
  decreases b.abs()
  claim if divides(divisor, a) and divides(divisor, b) { divides(divisor, gcd_of(a, b)) }

  if b != 0 {
    divides_mix(divisor, a, b, 1, -(a / b))
    divides_gcd(divisor, b, a % b)
  }
}

// Two mixes of a pair have its divisors, if the pair is also a mix of them.
proof fn gcd_survives_mixing(x: Int, y: Int, a: Int, b: Int, c: Int, d: Int) {
  require (a * d - b * c).abs() == 1
  claim gcd_of(a * x + b * y, c * x + d * y) == gcd_of(x, y)

  (p, q) = (a * x + b * y, c * x + d * y)
  gcd_divides_mixes(x, y, a, b, c, d, p, q)
  if a * d - b * c > 0 {
    gcd_divides_mixes(p, q, d, -b, -c, a, x, y)
  } else {
    gcd_divides_mixes(p, q, -d, b, c, -a, x, y)
  }
}

proof fn gcd_divides_mixes(x: Int, y: Int, a: Int, b: Int, c: Int, d: Int, p: Int, q: Int) {
  require p == a * x + b * y, q == c * x + d * y
  claim if p == 0 and q == 0 { gcd_of(p, q) == 0 } else { 0 < gcd_of(x, y) <= gcd_of(p, q) }

  gcd_divides(x, y)
  divides_mix(gcd_of(x, y), x, y, a, b)
  divides_mix(gcd_of(x, y), x, y, c, d)
  divides_gcd(gcd_of(x, y), p, q)
}

pub proof fn gcd_ignores_order_and_signs(a: Int, b: Int) {
  claim gcd_of(a.abs(), b.abs()) == gcd_of(a, b) and gcd_of(b.abs(), a.abs()) == gcd_of(a, b)

  (a_sign, b_sign) = (if a < 0 { -1 } else { 1 }, if b < 0 { -1 } else { 1 })
  gcd_survives_mixing(a, b, a_sign, 0, 0, b_sign)
}

pub proof fn gcd_scales(a: Int, b: Int, factor: Int) {
  require factor > 0
  decreases b.abs()
  claim gcd_of(a * factor, b * factor) == gcd_of(a, b) * factor

  if b != 0 {
    multiply_both_sides(a % b, a - a / b * b, factor)
    gcd_scales(b, a % b, factor)
  }
}
