import ./helpers { number, ratio }
import ./samples { Places, Zeros }

fn inward(low: Str, given: Str, high: Str, places: Size) -> Text {
  range = round_inward(number(low), number(given), number(high), places)
  "{percentage(range.low, range.places)} to {percentage(range.high, range.places)}"
}

expect inward("0", "1/2", "1", 0) == "0% to 100%"
expect inward("1/4", "1/3", "1/2", 3) == "25.000% to 50.000%"
expect inward("1/3", "1/2", "2/3", 1) == "33.4% to 66.6%"
expect inward("1/3", "1/2", "2/3", 12) == "33.333333333334% to 66.666666666666%"
expect inward("1e-30", "1/2", "0.9999999", 1) == "0.1% to 99.9%"

test "ends that would meet or cross get the fewest places that keep them apart" {
  expect inward("50%", "50.05%", "50.1%", 1) == "50.0% to 50.1%"
  expect inward("50%", "50.05%", "50.09%", 1) == "50.00% to 50.09%"
  expect inward("50.01%", "50.02%", "50.04%", 0) == "50.01% to 50.04%"
  expect inward("49.91%", "50%", "50.09%", 1) == "49.91% to 50.09%"
  expect inward("50.001%", "50.01%", "50.019%", 1) == "50.001% to 50.019%"
  expect inward("0", "0", "1e-16", 12) == "0.00000000000000% to 0.00000000000001%"
}

test "ends that would leave out the given probability get the fewest places that take it in" {
  expect inward("1/3", "33.34%", "2/3", 0) == "33.34% to 66.66%"
  expect inward("1/3", "66.661%", "2/3", 1) == "33.334% to 66.666%"
  expect inward("1e-16", "2e-16", "1", 12) == "0.00000000000001% to 100.00000000000000%"
  expect inward("1/4", "0.25000000000000000001", "1", 0) == "25% to 100%"
  expect inward("1/3", "1", "1", 0) == "34% to 100%"
}

// Returns the first and last percentages with these places that are in the range, if there are two
// and `given` is from one to the other.
fn first_and_last(
  low: Fraction,
  given: Fraction,
  high: Fraction,
  places: Size,
) -> (Fraction, Fraction)? {
  step = number("1e-{places}%")
  (near_low, near_high) = (number(percentage(low, places)), number(percentage(high, places)))
  first = if near_low.compare(low) < 0 { near_low.add(step) } else { near_low }
  last = if near_high.compare(high) > 0 { near_high.sub(step) } else { near_high }
  has_given = first.compare(given) <= 0 and given.compare(last) <= 0
  if first.compare(last) < 0 and has_given { (first, last) } else { none }
}

test "it agrees with trying one more place at a time" (
  start: u16,
  size: u8,
  zeros: Zeros,
  nearness: Zeros,
  asked: Places,
) {
  low = ratio(start, each(100_000, 99_991))
  width = ratio(Int(size) + 1, 1000).mul(number("1e-{zeros}"))
  (high, gap) = (low.add(width), width.mul(number("5e-{nearness + 1}")))
  given = if each(true, false) { low.add(gap) } else { high.sub(gap) }
  var places: Size = asked
  while first_and_last(low, given, high, places) is none { places += 1 }

  range = round_inward(low, given, high, asked)
  expect range.places == places
  expect first_and_last(low, given, high, places) == (range.low, range.high)
}
