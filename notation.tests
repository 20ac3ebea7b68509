expect Fraction.parse("-12") == Fraction.from_int(-12)
expect Fraction.parse("+0.250") == Fraction.of(1, 4)
expect Fraction.parse("-.5") == Fraction.of(-1, 2)
expect Fraction.parse(" 2 / -6 ") == Fraction.of(-1, 3)
expect Fraction.parse("1/2.5") == Fraction.of(2, 5)
expect Fraction.parse("12.5%") == Fraction.of(1, 8)
expect Fraction.parse("1e-6") == Fraction.of(1, 1_000_000)
expect Fraction.parse("1.5E3") == Fraction.from_int(1500)
expect Fraction.parse("-0.00") == Fraction.from_int(0)
expect Fraction.parse("0e999999999") == Fraction.from_int(0)

expect "{Fraction.parse("0.10000000000000000000001")}"
  == "10000000000000000000001/100000000000000000000000"

expect Fraction.parse("1/0.0") fails :divides_by_zero("1/0.0")
expect "{Fraction.parse_all(["1/2", "50%", "3"])}" == "[1/2, 1/2, 3]"
expect Fraction.parse_all(["1", "one"]) fails :not_a_number("one")

test "anything else is refused" {
  text =
    each("", "-", ".", "%", "1/", "/2", "1/2/3", "1/2%", "5%%", "1,000", "1 1/2", "inf", "0x10")
  expect Fraction.parse(text) fails :not_a_number(text)
}

test "a refusal says what's wrong with the number" {
  expect "{NumberError.not_a_number("one")}"
    == `"one" isn't a number such as -12, 0.25, 1/3, 1e-6 or 30%`
  expect "{NumberError.divides_by_zero("1/0")}" == `"1/0" divides by 0`
  expect "{NumberError.too_long(3)}" == "a number has more digits than max_digits, which is 3"
}

test "max_digits counts the digits of the number written out in full" {
  expect Fraction.parse(each("999", "1e2", "1e-3", "1.25"), max_digits: 3) succeeds
  expect Fraction.parse(
    each("1000", "1e3", "1e-4", "1.125", "1/1001"),
    max_digits: 3,
  ) fails :too_long(3)
}

expect Fraction.parse("50%", max_digits: 2) == Fraction.of(1, 2)

type Limit = Int where 0 <= it <= 6

test "only the digits that were written count against max_digits" (
  top: u16,
  bottom: u16,
  limit: Limit,
) {
  if bottom == 0 { return }
  (text, parts, value) = match each(0..3) {
    0 => ("{top}", [top].list(), Fraction.of(top, 1))
    1 => ("{top}%", [top].list(), Fraction.of(top, 100))
    else => ("{top}/{bottom}", [top, bottom].list(), Fraction.of(top, bottom))
  }

  if parts.all(part => part < 10.pow(limit)) {
    expect Fraction.parse(text, limit) == value
  } else {
    expect Fraction.parse(text, limit) fails :too_long(limit)
  }
}

test "a huge exponent is refused before it's worked out" {
  expect Fraction.parse(each("1e999999999", "1e-99999999999999999999999")) fails :too_long(5000)
}

test "a fraction reads back from its text" (numerator: Int, denominator: Int) {
  written = Fraction.of(numerator, denominator) else return
  expect Fraction.parse("{written}") == written
}

test "a decimal reads as its exact value" (units: i32, places: u8) {
  exact = Fraction.of_big(Integer.from_int(units), Integer.from_int(10).pow(places))
  expect Fraction.parse("{units}e-{places}") == exact
  expect exact.map(value => Fraction.parse(value.to_fixed(places))) == exact
}

test "to_fixed gives the nearest decimal, and a half goes away from 0" (top: i32, bottom: u8) {
  exact = Fraction.of(top, bottom) else return
  places = each(0, 1, 3, 25)
  half = Fraction.parse("0.5e-{places}")
  error = Fraction.parse(exact.to_fixed(places)).sub(exact)
  outward = error.mul(Fraction.from_int(if top < 0 { -1 } else { 1 }))
  expect outward.compare(half) <= 0 and outward.add(half).compare(Fraction.from_int(0)) > 0
  expect (exact.to_fixed(places).cut('.').1 else "").size == places
}
