// Rounds probabilities to percentages that people can read.

import big { Integer }
import ./fraction { Fraction }

part proofs/percentages

// Two probabilities that are exact as percentages with this many decimal places.
internal data Rounded { low: Fraction, high: Fraction, places: Size }

// Rounds `low` up and `high` down, so that the range never gains a point. If the ends would meet or
// cross, it takes the fewest extra places that keep them apart.
internal fn round_inward(low: Fraction, high: Fraction, places: Size) -> Rounded {
  proved require low.is_below(high)
  claim not result.low.is_below(low) and not high.is_below(result.high)
  claim result.low.is_below(result.high)
  claim is_rounded(result, low, high)

  // It adds no place that it could do without.
  claim result.places >= places
    and every fewer in places..result.places { not stay_apart(low, high, fewer) }

  // Each place is a tenth of the last, so two fewer than `enough` are too few for any such range.
  width = high.sub(low)
  enough = places_for_two_steps(width)
  proof two_steps_are_enough(low, high, width, enough, max(places, enough))
  prove every fewer in 0..enough - 1 { not stay_apart(low, high, fewer) } by {
    part_of_a_step_is_too_little(low, high, width, enough - 1, fewer)
  }

  shorter = round_ends(low, high, max(places, enough - 1))
  if shorter.low.compare(shorter.high) < 0 { shorter } else { round_ends(low, high, enough) }
}

// Writes a probability as a percentage, such as "25.0%".
internal fn percentage(probability: Fraction, places: Size) -> Text {
  "{probability.mul(Fraction.from_int(100)).to_fixed(places)}%"
}

// Returns the fewest places, from 1, at which the width is more than two steps of the last digit.
// A range of that width then has room for each end to move by a step.
fn places_for_two_steps(width: Fraction) -> Size {
  proved require width.top() > 0
  claim result >= 1 and width.top() * steps_in_one(result) > 2 * width.bottom()
  claim result == 1 or width.top() * steps_in_one(result - 1) <= 2 * width.bottom()

  steps = width.denominator.div_rounded(width.numerator.mul_int(50), :floor)
    else panic("a range has some width")
  proof digits_bound(steps.value())
  steps.magnitude.decimal().size
}

fn round_ends(low: Fraction, high: Fraction, places: Size) -> Rounded {
  claim result.places == places and is_rounded(result, low, high)
  claim not result.low.is_below(low) and not high.is_below(result.high)
  claim result.low.is_below(result.high) == stay_apart(low, high, places)

  Rounded { low: round(low, places, :ceiling), high: round(high, places, :floor), places }
}

// Rounds a probability so that its percentage has this many decimal places.
internal fn round(probability: Fraction, places: Size, direction: Round) -> Fraction {
  claim if direction == :ceiling {
    result.is_ratio(steps_up(probability, places), steps_in_one(places))
      and not result.is_below(probability)
  }

  claim if direction == :floor {
    result.is_ratio(steps_down(probability, places), steps_in_one(places))
      and not probability.is_below(result)
  }

  scale = Integer.from_int(10).pow(places).mul_int(100)
  steps = probability.numerator.mul(scale).div_rounded(probability.denominator, direction)
    else panic("a denominator is never 0")
  fraction.reduce(steps, scale)
}

// How many steps of a percentage's last digit make 100%.
spec fn steps_in_one(places: Int) -> Int { 100 * big.power(10, places) }

spec fn steps_up(probability: Fraction, places: Int) -> Int {
  (probability.top() * steps_in_one(places)).ceil_div(probability.bottom())
}

spec fn steps_down(probability: Fraction, places: Int) -> Int {
  (probability.top() * steps_in_one(places)).floor_div(probability.bottom())
}

spec fn stay_apart(low: Fraction, high: Fraction, places: Int) -> Bool {
  steps_up(low, places) < steps_down(high, places)
}

// Whether its ends are the first and the last whole steps from `low` to `high`.
spec fn is_rounded(range: Rounded, low: Fraction, high: Fraction) -> Bool {
  range.low.is_ratio(steps_up(low, range.places), steps_in_one(range.places))
    and range.high.is_ratio(steps_down(high, range.places), steps_in_one(range.places))
}
