import ./helpers { number, ratio }

fn inward(low: Str, high: Str, places: Size) -> Text {
  range = round_inward(number(low), number(high), places)
  "{percentage(range.low, range.places)} to {percentage(range.high, range.places)}"
}

expect inward("0", "1", 0) == "0% to 100%"
expect inward("1/4", "1/2", 3) == "25.000% to 50.000%"
expect inward("1/3", "2/3", 1) == "33.4% to 66.6%"
expect inward("1/3", "2/3", 12) == "33.333333333334% to 66.666666666666%"
expect inward("1e-30", "0.9999999", 1) == "0.1% to 99.9%"

test "ends that would meet or cross get the fewest places that keep them apart" {
  expect inward("50%", "50.1%", 1) == "50.0% to 50.1%"
  expect inward("50%", "50.09%", 1) == "50.00% to 50.09%"
  expect inward("50.01%", "50.04%", 0) == "50.01% to 50.04%"
  expect inward("49.91%", "50.09%", 1) == "49.91% to 50.09%"
  expect inward("50.001%", "50.019%", 1) == "50.001% to 50.019%"
  expect inward("0", "1e-16", 12) == "0.00000000000000% to 0.00000000000001%"
}

// Returns the first and last percentages with these places that are in the range, if there are two.
fn first_and_last(low: Fraction, high: Fraction, places: Size) -> (Fraction, Fraction)? {
  step = number("1e-{places}%")
  (near_low, near_high) = (number(percentage(low, places)), number(percentage(high, places)))
  first = if near_low.compare(low) < 0 { near_low.add(step) } else { near_low }
  last = if near_high.compare(high) > 0 { near_high.sub(step) } else { near_high }
  if first.compare(last) < 0 { (first, last) } else { none }
}

type Places = Int where 0 <= it <= 12
type Zeros = Int where 0 <= it <= 25

test "it agrees with trying one more place at a time" (
  start: u16,
  size: u8,
  zeros: Zeros,
  asked: Places,
) {
  low = ratio(start, each(100_000, 99_991))
  high = low.add(ratio(Int(size) + 1, 1000).mul(number("1e-{zeros}")))
  var places: Size = asked
  while first_and_last(low, high, places) is none { places += 1 }

  range = round_inward(low, high, asked)
  expect range.places == places
  expect first_and_last(low, high, places) == (range.low, range.high)
}
