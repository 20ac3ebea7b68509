// Rounds probabilities to percentages that people can read.
//
// A step is one unit of a percentage's last digit, so with 1 place it's 0.1%. A function whose name
// is `compute_x` works out the spec function `x`, which the claims use.

import big { Integer }
import ./fraction { Fraction }

part proofs/percentages

// Two probabilities that are exact as percentages with this many decimal places.
internal data RoundedRange { low: Fraction, high: Fraction, places: Size }

// The same for one probability.
internal data RoundedPoint { point: Fraction, places: Size }

// What some percentages have to do when they're rounded. More places never undo it.
type Goal =
  // The ends stay apart, with the given probability from one to the other. It holds the low end,
  // that probability and the high end.
  | stay_around(Fraction, Fraction, Fraction)
  // The probability is shown as neither 0 nor 100.
  | stay_inside(Fraction)

// Rounds `low` up and `high` down, so that the range never gains a point. If the ends would meet,
// cross or leave out `given`, it takes the fewest extra places at which they don't.
internal fn round_inward(
  low: Fraction,
  given: Fraction,
  high: Fraction,
  places: Size,
) -> RoundedRange {
  proved require has_room(low, given, high)
  claim not result.low.is_below(low) and not high.is_below(result.high)
  claim not given.is_below(result.low) and not result.high.is_below(given)
  claim result.low.is_below(result.high)
  claim is_rounded(result, low, high)

  // It adds no place that it could do without.
  claim result.places >= places
    and every fewer in places..result.places { not stay_around(low, given, high, fewer) }

  shown = max(places, fewest_places(:stay_around(low, given, high)))
  range = round_ends(low, high, shown)
  proof ends_include(low, given, high, range)
  range
}

// Rounds a probability to the nearest percentage, with a half going up. If that would make it 0 or
// 100, and it isn't, it takes the fewest extra places at which it's neither.
internal fn round_to_nearest(probability: Fraction, places: Size) -> RoundedPoint {
  proved require probability.is_probability()
  claim result.point.is_ratio(
    steps_nearest(probability, result.places),
    steps_in_one(result.places),
  )
  claim is_as_certain(result.point, probability)

  // It adds no place that it could do without.
  claim result.places >= places
    and every fewer in places..result.places { not stay_inside(probability, fewer) }

  if probability.is_zero() or probability.is_one() {
    proof ends_are_exact(probability, places)
    return RoundedPoint { point: probability, places }
  }

  shown = max(places, fewest_places(:stay_inside(probability)))
  point = round(probability, shown, :half_up)
  RoundedPoint { point, places: shown }
}

// Writes a probability as a percentage, such as "25.0%".
internal fn percentage(probability: Fraction, places: Size) -> Text {
  "{probability.mul(Fraction.from_int(100)).to_fixed(places)}%"
}

// It's a binary search, since a narrow range may need thousands of places.
fn fewest_places(goal: Goal) -> Size {
  proved require goal.can_be_met()
  claim every places: Int {
    if places >= 0 { goal.is_met_at(places) == (places >= result) }
  }

  enough = goal.enough_places()
  fewest = enough.partition_point(tried => not goal.compute_is_met_at(tried))
  proof met_from_fewest(goal, enough, fewest)
  fewest
}

fn Goal.compute_is_met_at(self, places: Size) -> Bool {
  proved require @can_be_met()
  claim result == @is_met_at(places)

  match self {
    :stay_around(low, given, high) => compute_stay_around(low, given, high, places)
    :stay_inside(probability) => compute_stay_inside(probability, places)
  }
}

fn compute_stay_around(low: Fraction, given: Fraction, high: Fraction, places: Size) -> Bool {
  claim result == stay_around(low, given, high, places)

  (first, last) = (compute_steps_to(low, places, :ceiling), compute_steps_to(high, places, :floor))
  first.compare(last) < 0
    and first.compare(compute_steps_to(given, places, :floor)) <= 0
    and last.compare(compute_steps_to(given, places, :ceiling)) >= 0
}

fn compute_stay_inside(probability: Fraction, places: Size) -> Bool {
  proved require probability.top() >= 0
  claim result == stay_inside(probability, places)

  steps = compute_steps_to(probability, places, :half_up)
  steps.sign() > 0 and steps.compare(compute_steps_in_one(places)) < 0
}

// A goal is met once the probability stays apart from its limits: the range's ends, or 0 and 1.
fn Goal.enough_places(self) -> Size {
  proved require @can_be_met()
  claim @is_met_at(result)

  match self {
    :stay_around(low, given, high) => {
      places = places_to_part_both(low, given, high)
      proof apart_stay_around(low, given, high, places)
      places
    }
    :stay_inside(probability) => {
      (zero, one) = (Fraction.from_int(0), Fraction.from_int(1))
      places = places_to_part_both(zero, probability, one)
      proof apart_stay_inside(zero, probability, one, places)
      places
    }
  }
}

fn places_to_part_both(low: Fraction, given: Fraction, high: Fraction) -> Size {
  claim both_stay_apart(low, given, high, result)

  (for_low, for_high) = (places_to_part(low, given), places_to_part(given, high))
  proof more_places_stay_apart(low, given, for_low, max(for_low, for_high))
  proof more_places_stay_apart(given, high, for_high, max(for_low, for_high))
  max(for_low, for_high)
}

// Returns places at which two probabilities stay apart when they're rounded toward each other,
// unless they're the same. Each moves by less than a step, so a width of over two steps is enough.
//
// Two steps are 2 / (100 * 10^places), so that holds once 10^places is over 1 / (50 * width). And
// 10^n is over any number with n digits before its point, so counting those gives the places.
fn places_to_part(low: Fraction, high: Fraction) -> Size {
  claim if low.is_below(high) { stay_apart(low, high, result) }

  // The width is `gap` over `common`, and needn't be in its lowest terms.
  gap = high.numerator.mul(low.denominator).sub(low.numerator.mul(high.denominator))
  if gap.sign() <= 0 { return 0 }

  common = fraction.multiply_denominators(high.denominator, low.denominator)
  places = digits_of_quotient(common, gap.mul_int(50))
  proof two_steps_are_enough(low, high, places)
  places
}

fn digits_of_quotient(dividend: Integer, divisor: Integer) -> Size {
  proved require dividend.value() > 0 and divisor.value() > 0
  claim dividend.value() < divisor.value() * big.power(10, result)

  quotient = dividend.div_rounded(divisor, :floor) else panic("a divisor is never 0")
  proof digits_bound(quotient.value())
  quotient.magnitude.decimal().size
}

fn round_ends(low: Fraction, high: Fraction, places: Size) -> RoundedRange {
  claim result.places == places and is_rounded(result, low, high)
  claim not result.low.is_below(low) and not high.is_below(result.high)
  claim result.low.is_below(result.high) == stay_apart(low, high, places)

  (first, last) = (round(low, places, :ceiling), round(high, places, :floor))

  // This step keeps the search short, for a caller's release.
  proof fraction.order_by_numerators(
    first,
    last,
    steps_up(low, places),
    steps_down(high, places),
    steps_in_one(places),
  )
  RoundedRange { low: first, high: last, places }
}

// Rounds a probability so that its percentage has this many decimal places.
fn round(probability: Fraction, places: Size, direction: Round) -> Fraction {
  proved require can_round(probability, direction)
  claim result.is_ratio(steps_to(probability, places, direction), steps_in_one(places))

  fraction.reduce(compute_steps_to(probability, places, direction), compute_steps_in_one(places))
}

fn compute_steps_to(probability: Fraction, places: Size, direction: Round) -> Integer {
  proved require can_round(probability, direction)
  claim result.value() == steps_to(probability, places, direction)

  scaled = probability.numerator.mul(compute_steps_in_one(places))
  steps = scaled.div_rounded(probability.denominator, direction) else panic("a divisor is never 0")

  // This step keeps the search short, for a caller's release.
  proof quotient_is_unique(steps.value(), scaled.value(), probability.bottom())
  steps
}

fn compute_steps_in_one(places: Size) -> Integer {
  claim result.value() == steps_in_one(places) and result.value() > 0

  Integer.from_int(10).pow(places).mul_int(100)
}

// `:half_up` takes a half away from 0, which is only up for a number that isn't negative.
spec fn can_round(probability: Fraction, direction: Round) -> Bool {
  direction == :ceiling or direction == :floor or (direction == :half_up and probability.top() >= 0)
}

// The probability as a whole number of steps.
spec fn steps_to(probability: Fraction, places: Int, direction: Round) -> Int {
  match direction {
    :ceiling => steps_up(probability, places)
    :floor => steps_down(probability, places)
    else => steps_nearest(probability, places)
  }
}

// How many steps make 100%.
spec fn steps_in_one(places: Int) -> Int { 100 * big.power(10, places) }

spec fn steps_up(probability: Fraction, places: Int) -> Int {
  (probability.top() * steps_in_one(places)).ceil_div(probability.bottom())
}

spec fn steps_down(probability: Fraction, places: Int) -> Int {
  (probability.top() * steps_in_one(places)).floor_div(probability.bottom())
}

spec fn steps_nearest(probability: Fraction, places: Int) -> Int {
  opaque
  nearest_quotient(probability.top() * steps_in_one(places), probability.bottom())
}

spec fn nearest_quotient(dividend: Int, divisor: Int) -> Int {
  require divisor > 0

  (2 * dividend + divisor).floor_div(2 * divisor)
}

spec fn Goal.is_met_at(self, places: Int) -> Bool {
  match self {
    :stay_around(low, given, high) => stay_around(low, given, high, places)
    :stay_inside(probability) => stay_inside(probability, places)
  }
}

spec fn Goal.can_be_met(self) -> Bool {
  match self {
    :stay_around(low, given, high) => has_room(low, given, high)
    :stay_inside(probability) => 0 < probability.top() < probability.bottom()
  }
}

// Whether the nearest percentage is neither 0 nor 100.
spec fn stay_inside(probability: Fraction, places: Int) -> Bool {
  0 < steps_nearest(probability, places) < steps_in_one(places)
}

// Whether it's 0 just if the probability is, and 1 just if that is.
internal spec fn is_as_certain(shown: Fraction, probability: Fraction) -> Bool {
  (shown.top() == 0) == (probability.top() == 0)
    and (shown.top() == shown.bottom()) == (probability.top() == probability.bottom())
}

spec fn stay_apart(low: Fraction, high: Fraction, places: Int) -> Bool {
  steps_up(low, places) < steps_down(high, places)
}

spec fn both_stay_apart(low: Fraction, given: Fraction, high: Fraction, places: Int) -> Bool {
  (if low.is_below(given) { stay_apart(low, given, places) })
    and if given.is_below(high) { stay_apart(given, high, places) }
}

// Whether the first and the last whole steps from `low` to `high` are apart, and neither has passed
// `given`.
spec fn stay_around(low: Fraction, given: Fraction, high: Fraction, places: Int) -> Bool {
  opaque
  stay_apart(low, high, places)
    and steps_up(low, places) <= steps_down(given, places)
    and steps_up(given, places) <= steps_down(high, places)
}

// Whether `given` is strictly between the two, apart from an end of 0 or 1, which is never rounded.
internal spec fn has_room(low: Fraction, given: Fraction, high: Fraction) -> Bool {
  given.is_probability()
    and (low.is_below(given) or low.top() == 0)
    and (given.is_below(high) or high.top() == high.bottom())
}

// Whether its ends are the first and the last whole steps from `low` to `high`.
spec fn is_rounded(range: RoundedRange, low: Fraction, high: Fraction) -> Bool {
  range.low.is_ratio(steps_up(low, range.places), steps_in_one(range.places))
    and range.high.is_ratio(steps_down(high, range.places), steps_in_one(range.places))
}
