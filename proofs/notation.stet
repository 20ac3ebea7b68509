// Lemmas about written numbers.

part of fraction

// Zeros in front of a number change nothing, and each one after it multiplies it by 10.
proof fn zeros_around(digits: [u8], start: Int, end: Int) {
  require 0 <= start <= end <= digits.size
  require every i in 0..digits.size { start <= i < end or digits[i] == '0' }
  decreases digits.size
  claim value_of_digits(digits, 10)
    == value_of_digits(digits[start..end], 10) * big.power(10, digits.size - end)

  if digits.size > 0 {
    last = digits.size - 1
    zeros_around(digits[..last], min(start, last), min(end, last))
  }
}

proof fn zeros_move_to_exponent(number: Fraction, units: Int, exponent: Int, scale: Int) {
  require scale <= exponent
  require number.is_ratio(units * big.power(10, max(exponent, 0)), big.power(10, max(-exponent, 0)))
  claim number.is_ratio(
    units * big.power(10, exponent - scale) * big.power(10, scale),
    big.power(10, -scale),
  )

  if scale >= 0 {
    big.exponents_add(10, exponent - scale, scale)
  } else if exponent >= 0 {
    big.exponents_add(10, exponent, -scale)
  } else {
    big.exponents_add(10, exponent - scale, -exponent)
  }
}

proof fn ratios_divide(
  quotient: Fraction,
  a: Fraction,
  a_top: Int,
  a_bottom: Int,
  b: Fraction,
  b_top: Int,
  b_bottom: Int,
) {
  require a.is_ratio(a_top, a_bottom), b.is_ratio(b_top, b_bottom)
  require quotient.is_ratio(a.top() * b.bottom(), a.bottom() * b.top())
  claim quotient.is_ratio(a_top * b_bottom, a_bottom * b_top)

  multiply_both_sides(
    quotient.top() * (a.bottom() * b.top()),
    a.top() * b.bottom() * quotient.bottom(),
    a_bottom * b_bottom,
  )
  multiply_both_sides(
    b.top() * b_bottom,
    b_top * b.bottom(),
    quotient.top() * a.bottom() * a_bottom,
  )
  multiply_both_sides(
    a.top() * a_bottom,
    a_top * a.bottom(),
    quotient.bottom() * b.bottom() * b_bottom,
  )
  prove b_top != 0
  prove a.bottom() * b.bottom() > 0
}
