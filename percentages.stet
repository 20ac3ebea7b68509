// Rounds probabilities to percentages that people can read.
//
// A step is one unit of a percentage's last digit, so with 1 place it's 0.1%. A function whose name
// is `compute_x` works out the spec function `x`, which the claims use.

import big { Integer }
import ./fraction { Fraction }

part proofs/percentages

// Two probabilities that are exact as percentages with this many decimal places.
internal data RoundedRange { low: Fraction, high: Fraction, places: Size }

// The same for one probability.
internal data RoundedPoint { point: Fraction, places: Size }

// Rounds `low` up and `high` down, so that the range never gains a point. If the ends would meet,
// cross or leave out `given`, it takes the fewest extra places at which they don't.
internal fn round_inward(
  low: Fraction,
  given: Fraction,
  high: Fraction,
  places: Size,
) -> RoundedRange {
  proved require has_room(low, given, high)
  claim not result.low.is_below(low) and not high.is_below(result.high)
  claim not given.is_below(result.low) and not result.high.is_below(given)
  claim result.low.is_below(result.high)
  claim is_rounded(result, low, high)

  // It adds no place that it could do without.
  claim result.places >= places
    and every fewer in places..result.places { not stay_around(low, given, high, fewer) }

  (below, above) = (places_to_part(low, given), places_to_part(given, high))
  fewest =
    max(below, above).partition_point(tried => not compute_stay_around(low, given, high, tried))
  proof room_is_enough(low, given, high, below, above)
  proof more_places_stay_around(low, given, high, fewest, max(places, fewest))
  proof fewer_places_are_too_few(low, given, high, fewest)

  range = round_ends(low, high, max(places, fewest))
  proof ends_include(low, given, high, range)
  range
}

fn compute_stay_around(low: Fraction, given: Fraction, high: Fraction, places: Size) -> Bool {
  claim result == stay_around(low, given, high, places)

  (first, last) = (compute_steps_to(low, places, :ceiling), compute_steps_to(high, places, :floor))
  first.compare(last) < 0
    and first.compare(compute_steps_to(given, places, :floor)) <= 0
    and last.compare(compute_steps_to(given, places, :ceiling)) >= 0
}

// Rounds a probability to the nearest percentage, with a half going up. If that would make it 0 or
// 100, and it isn't, it takes the fewest extra places at which it's neither.
internal fn round_to_nearest(probability: Fraction, places: Size) -> RoundedPoint {
  proved require probability.is_probability()
  claim result.point.is_ratio(
    steps_nearest(probability, result.places),
    steps_in_one(result.places),
  )
  claim is_as_certain(result.point, probability)

  // It adds no place that it could do without.
  claim result.places >= places
    and every fewer in places..result.places { not stays_inside(probability, fewer) }

  if probability.is_zero() or probability.is_one() {
    proof ends_are_exact(probability, places)
    return RoundedPoint { point: probability, places }
  }

  shown = max(places, places_to_stay_inside(probability))
  point = round(probability, shown, :half_up)
  RoundedPoint { point, places: shown }
}

fn places_to_stay_inside(probability: Fraction) -> Size {
  proved require 0 < probability.top() < probability.bottom()
  claim every places: Int {
    if places >= 0 { stays_inside(probability, places) == (places >= result) }
  }

  rest = Fraction.from_int(1).sub(probability)
  (below, above) = (places_for_two_steps(probability), places_for_two_steps(rest))
  enough = max(below, above)
  proof margins_are_enough(probability, rest, below, above)
  fewest = enough.partition_point(tried => not compute_stays_inside(probability, tried))
  proof fewest_stay_inside(probability, enough, fewest)
  fewest
}

fn compute_stays_inside(probability: Fraction, places: Size) -> Bool {
  proved require probability.top() >= 0
  claim result == stays_inside(probability, places)

  steps = compute_steps_to(probability, places, :half_up)
  steps.sign() > 0 and steps.compare(compute_steps_in_one(places)) < 0
}

// Writes a probability as a percentage, such as "25.0%".
internal fn percentage(probability: Fraction, places: Size) -> Text {
  "{probability.mul(Fraction.from_int(100)).to_fixed(places)}%"
}

// Returns places at which two probabilities stay apart when they're rounded toward each other,
// unless they're the same.
fn places_to_part(low: Fraction, high: Fraction) -> Size {
  claim if low.is_below(high) { stay_apart(low, high, result) }

  if low.compare(high) >= 0 { return 0 }
  width = high.sub(low)
  places = places_for_two_steps(width)
  proof two_steps_are_enough(low, high, width, places)
  places
}

// Returns places at which the width is more than two steps of the last digit. A range of that width
// then has room for each end to move by a step.
fn places_for_two_steps(width: Fraction) -> Size {
  proved require width.top() > 0
  claim width.top() * steps_in_one(result) > 2 * width.bottom()

  steps = width.denominator.div_rounded(width.numerator.mul_int(50), :floor)
    else panic("a range has some width")
  proof digits_bound(steps.value())
  steps.magnitude.decimal().size
}

fn round_ends(low: Fraction, high: Fraction, places: Size) -> RoundedRange {
  claim result.places == places and is_rounded(result, low, high)
  claim not result.low.is_below(low) and not high.is_below(result.high)
  claim result.low.is_below(result.high) == stay_apart(low, high, places)

  (first, last) = (round(low, places, :ceiling), round(high, places, :floor))

  // This step keeps the search short, for a caller's release.
  proof fraction.order_by_numerators(
    first,
    last,
    steps_up(low, places),
    steps_down(high, places),
    steps_in_one(places),
  )
  RoundedRange { low: first, high: last, places }
}

// Rounds a probability so that its percentage has this many decimal places.
fn round(probability: Fraction, places: Size, direction: Round) -> Fraction {
  proved require can_round(probability, direction)
  claim result.is_ratio(steps_to(probability, places, direction), steps_in_one(places))

  fraction.reduce(compute_steps_to(probability, places, direction), compute_steps_in_one(places))
}

fn compute_steps_to(probability: Fraction, places: Size, direction: Round) -> Integer {
  proved require can_round(probability, direction)
  claim result.value() == steps_to(probability, places, direction)

  scaled = probability.numerator.mul(compute_steps_in_one(places))
  steps = scaled.div_rounded(probability.denominator, direction) else panic("a divisor is never 0")

  // This step keeps the search short, for a caller's release.
  proof quotient_is_unique(steps.value(), scaled.value(), probability.bottom())
  steps
}

fn compute_steps_in_one(places: Size) -> Integer {
  claim result.value() == steps_in_one(places) and result.value() > 0

  Integer.from_int(10).pow(places).mul_int(100)
}

// `:half_up` takes a half away from 0, which is only up for a number that isn't negative.
spec fn can_round(probability: Fraction, direction: Round) -> Bool {
  direction == :ceiling or direction == :floor or (direction == :half_up and probability.top() >= 0)
}

// The probability as a whole number of steps.
spec fn steps_to(probability: Fraction, places: Int, direction: Round) -> Int {
  match direction {
    :ceiling => steps_up(probability, places)
    :floor => steps_down(probability, places)
    else => steps_nearest(probability, places)
  }
}

// How many steps make 100%.
spec fn steps_in_one(places: Int) -> Int { 100 * big.power(10, places) }

spec fn steps_up(probability: Fraction, places: Int) -> Int {
  (probability.top() * steps_in_one(places)).ceil_div(probability.bottom())
}

spec fn steps_down(probability: Fraction, places: Int) -> Int {
  (probability.top() * steps_in_one(places)).floor_div(probability.bottom())
}

spec fn steps_nearest(probability: Fraction, places: Int) -> Int {
  opaque
  nearest_quotient(probability.top() * steps_in_one(places), probability.bottom())
}

spec fn nearest_quotient(dividend: Int, divisor: Int) -> Int {
  require divisor > 0

  (2 * dividend + divisor).floor_div(2 * divisor)
}

// Whether the nearest percentage is neither 0 nor 100.
spec fn stays_inside(probability: Fraction, places: Int) -> Bool {
  0 < steps_nearest(probability, places) < steps_in_one(places)
}

// Whether it's 0 just if the probability is, and 1 just if that is.
internal spec fn is_as_certain(shown: Fraction, probability: Fraction) -> Bool {
  (shown.top() == 0) == (probability.top() == 0)
    and (shown.top() == shown.bottom()) == (probability.top() == probability.bottom())
}

spec fn stay_apart(low: Fraction, high: Fraction, places: Int) -> Bool {
  steps_up(low, places) < steps_down(high, places)
}

// Whether the first and the last whole steps from `low` to `high` are apart, and neither has passed
// `given`.
spec fn stay_around(low: Fraction, given: Fraction, high: Fraction, places: Int) -> Bool {
  opaque
  stay_apart(low, high, places)
    and steps_up(low, places) <= steps_down(given, places)
    and steps_up(given, places) <= steps_down(high, places)
}

// Whether `given` is strictly between the two, apart from an end of 0 or 1, which is never rounded.
internal spec fn has_room(low: Fraction, given: Fraction, high: Fraction) -> Bool {
  given.is_probability()
    and (low.is_below(given) or low.top() == 0)
    and (given.is_below(high) or high.top() == high.bottom())
}

// Whether its ends are the first and the last whole steps from `low` to `high`.
spec fn is_rounded(range: RoundedRange, low: Fraction, high: Fraction) -> Bool {
  range.low.is_ratio(steps_up(low, range.places), steps_in_one(range.places))
    and range.high.is_ratio(steps_down(high, range.places), steps_in_one(range.places))
}
