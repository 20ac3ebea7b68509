// Reads numbers as people write them, without passing through a float.

part of fraction

pub type NumberError = not_a_number(Text) | divides_by_zero(Text) | too_long(Size)

pub NumberError is Shown {
  fn text(self) -> Text {
    match self {
      :not_a_number(written) => "\"{written}\" isn't a number such as -12, 0.25, 1/3, 1e-6 or 30%"
      :divides_by_zero(written) => "\"{written}\" divides by 0"
      :too_long(max_digits) => "a number has more digits than max_digits, which is {max_digits}"
    }
  }
}

// Reads a number such as "-12", "0.25", "1/3", "1e-6" or "30%". An exponent counts as the digits
// that it stands for, so that a short text such as "1e999999999" can't fill the memory.
pub fn Fraction.parse(text: Str, max_digits: Size = big.max_decimal_digits) -> Fraction
    fails NumberError {
  (over, under) = split_ratio(text.trim())
  dividend = split_decimal(over) else fail :not_a_number(text)
  divisor = split_decimal(under) else fail :not_a_number(text)
  value_of(dividend, max_digits).div(value_of(divisor, max_digits)) else fail :divides_by_zero(text)
}

// Reads each text as `parse` does.
pub fn Fraction.parse_all(texts: [Str], max_digits: Size = big.max_decimal_digits) -> List<Fraction>
    fails NumberError {
  texts.map(text => Fraction.parse(text, max_digits))
}

// Returns the texts of a number's dividend and divisor.
fn split_ratio(text: Str) -> (Str, Str) {
  if text.strip_suffix("%") is some(percent) { return (percent, "100") }
  (over, under) = text.cut('/')
  (over, under else "1")
}

fn split_decimal(text: Str) -> decimal.Written? {
  claim if result is some(written) { has_only_digits(written) }

  decimal.split(text.trim())
}

fn value_of(written: decimal.Written, max_digits: Size) -> Fraction fails NumberError {
  proved require has_only_digits(written)

  (digits, exponent) = written.significant()
  prove are_digits(digits.bytes)
  if digits.is_empty() { return Fraction.from_int(0) }

  written_out = if exponent >= 0 { digits.size + exponent } else { max(digits.size, -exponent) }
  if written_out > max_digits { fail :too_long(max_digits) }

  magnitude = big.Nat.parse_decimal(digits, max_digits) else panic("split returns only digits")
  units = Integer.from_sign_and_magnitude(written.is_negative, magnitude)
  ten = Integer.from_int(10)
  reduce(units.mul(ten.pow(max(exponent, 0))), ten.pow(max(-exponent, 0)))
}

spec fn has_only_digits(written: decimal.Written) -> Bool {
  are_digits(written.whole.bytes) and are_digits(written.fraction.bytes)
}

spec fn are_digits(text: [u8]) -> Bool {
  every c in text { '0' <= c <= '9' }
}
