import big { Integer }
import random
import ./helpers { ratio }
import ./samples

expect "{ratio(6, -8)}" == "-3/4"
expect "{ratio(-6, -3)}" == "2"
expect ratio(0, -5) == Fraction.from_int(0)
expect Fraction.of(1, 0) is none
expect "{ratio(Int.min_value(), -1)}" == "9223372036854775808"

expect ratio(1, 10).add(ratio(2, 10)) == ratio(3, 10)
expect ratio(1, 3).sub(ratio(1, 2)) == ratio(-1, 6)
expect ratio(2, 3).mul(ratio(-9, 4)) == ratio(-3, 2)
expect ratio(2, 3).div(ratio(-4, 9)) == ratio(-3, 2)
expect ratio(2, 3).div(Fraction.from_int(0)) is none

expect ratio(2, 3).to_fixed(3) == "0.667"
expect ratio(-1, 8).to_fixed(2) == "-0.13"
expect ratio(-1, 1000).to_fixed(2) == "0.00"
expect ratio(25, 2).to_fixed(0) == "13"
expect ratio(1, 3).to_float() == 1.0 / 3.0

test "fractions that a float can't tell apart still compare" {
  most = Int.max_value()
  (smaller, larger) = (ratio(most - 2, most - 1), ratio(most - 1, most))
  expect smaller.to_float() == larger.to_float()
  expect smaller.compare(larger) == -1 and larger.compare(smaller) == 1
  expect larger.compare(larger) == 0
}

test "equal values are the same fraction" (numerator: Int, denominator: Int, factor: Int) {
  scaled = Fraction.of_big(
    Integer.from_int(numerator).mul_int(factor),
    Integer.from_int(denominator).mul_int(factor),
  )

  expect scaled == if factor == 0 { none } else { Fraction.of(numerator, denominator) }
}

test "large equal values are the same fraction" (seed: u64, bits: [u8; 3]) {
  var rng = random.new(seed)
  (top, bottom) = (samples.whole(edit rng, bits[0]).neg(), samples.whole(edit rng, bits[1]))
  factor = samples.whole(edit rng, bits[2]).add_int(1)
  expect Fraction.of_big(top.mul(factor), bottom.mul(factor)) == Fraction.of_big(top, bottom)
}
