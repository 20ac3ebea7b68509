// Reads numbers as people write them, without passing through a float.

part of fraction

pub type NumberError = not_a_number(Text) | divides_by_zero(Text) | too_long(Size)

pub NumberError is Shown {
  fn text(self) -> Text {
    match self {
      :not_a_number(written) => "\"{written}\" isn't a number such as -12, 0.25, 1/3, 1e-6 or 30%"
      :divides_by_zero(written) => "\"{written}\" divides by 0"
      :too_long(max_digits) => "a number has more digits than max_digits, which is {max_digits}"
    }
  }
}

// Reads a number such as "-12", "0.25", "1/3", "1e-6" or "30%". An exponent counts as the digits
// that it stands for, so that a short text such as "1e999999999" can't fill the memory.
pub fn Fraction.parse(text: Str, max_digits: Size = big.max_decimal_digits) -> Fraction
    fails NumberError {
  // The result is exactly the written dividend over the written divisor.
  claim if succeeds
      and split_ratio(text.trim()) returns parts
      and split_decimal(parts.0) returns some(above)
      and split_decimal(parts.1) returns some(below) {
    result.is_ratio(top_of(above) * bottom_of(below), bottom_of(above) * top_of(below))
  }

  (over, under) = split_ratio(text.trim())
  dividend = split_decimal(over) else fail :not_a_number(text)
  divisor = split_decimal(under) else fail :not_a_number(text)

  // A divisor that wasn't written, such as the 100 of a percentage, is never too long.
  divisor_digits = if text.has('/') { max_digits } else { under.size }
  (a, b) = (value_of(dividend, max_digits), value_of(divisor, divisor_digits))
  quotient = a.div(b) else fail :divides_by_zero(text)
  proof ratios_divide(
    quotient,
    a,
    top_of(dividend),
    bottom_of(dividend),
    b,
    top_of(divisor),
    bottom_of(divisor),
  )
  quotient
}

// Reads each text as `parse` does.
pub fn Fraction.parse_all(texts: [Str], max_digits: Size = big.max_decimal_digits) -> List<Fraction>
    fails NumberError {
  claim if succeeds {
    result.size == texts.size and every i, text in texts {
      if Fraction.parse(text, max_digits) returns number { result[i] == number }
    }
  }

  texts.map(text => Fraction.parse(text, max_digits))
}

// Returns the texts of a number's dividend and divisor.
fn split_ratio(text: Str) -> (Str, Str) {
  if text.strip_suffix("%") is some(percent) { return (percent, "100") }
  (over, under) = text.cut('/')
  (over, under else "1")
}

fn split_decimal(text: Str) -> decimal.Written? {
  claim if result is some(written) { has_only_digits(written) }

  decimal.split(text.trim())
}

fn value_of(written: decimal.Written, max_digits: Size) -> Fraction fails NumberError {
  proved require has_only_digits(written)
  claim if succeeds { result.is_ratio(top_of(written), bottom_of(written)) }

  (digits, exponent) = significant(written)
  if digits.is_empty() { return Fraction.from_int(0) }

  written_out = if exponent >= 0 { digits.size + exponent } else { max(digits.size, -exponent) }
  if written_out > max_digits { fail :too_long(max_digits) }

  magnitude = big.Nat.parse_decimal(digits, max_digits) else panic("split returns only digits")
  units = Integer.from_sign_and_magnitude(written.is_negative, magnitude)
  ten = Integer.from_int(10)
  exact = reduce(units.mul(ten.pow(max(exponent, 0))), ten.pow(max(-exponent, 0)))
  proof zeros_move_to_exponent(exact, units.value(), exponent, scale_of(written))
  exact
}

// Returns the digits without the zeros at either end, and the power of ten that the last stands
// for.
fn significant(written: decimal.Written) -> (Text, Int) {
  proved require has_only_digits(written)
  claim are_digits(result.0.bytes) and result.1.abs() <= 1 << 57
  claim result.0.size == 0 or result.1 >= scale_of(written)
  claim units_of(written)
    == value_of_digits(result.0.bytes, 10) * big.power(10, result.1 - scale_of(written))

  found = written.significant()
  spec all = written.whole.bytes + written.fraction.bytes
  spec end = all.size - (found.1 - scale_of(written))
  if found.0.is_empty() {
    proof zeros_around(all, 0, 0)
  } else {
    proof zeros_around(all, end - found.0.size, end)
  }

  found
}

// A written number is its digits, read without the point, times 10 to the power of its scale.
spec fn units_of(written: decimal.Written) -> Int {
  value_of_digits(written.whole.bytes + written.fraction.bytes, 10)
}

spec fn scale_of(written: decimal.Written) -> Int { written.exponent - written.fraction.size }

spec fn top_of(written: decimal.Written) -> Int {
  size = units_of(written) * big.power(10, scale_of(written))
  if written.is_negative { -size } else { size }
}

spec fn bottom_of(written: decimal.Written) -> Int { big.power(10, -scale_of(written)) }

spec fn has_only_digits(written: decimal.Written) -> Bool {
  are_digits(written.whole.bytes) and are_digits(written.fraction.bytes)
}

spec fn are_digits(text: [u8]) -> Bool {
  every c in text { '0' <= c <= '9' }
}
