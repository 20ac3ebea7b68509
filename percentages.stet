// Rounds probabilities to percentages that people can read.

import big { Integer }
import ./fraction { Fraction }

// Two probabilities that are exact as percentages with this many decimal places.
internal data Rounded { low: Fraction, high: Fraction, places: Size }

// Rounds `low` up and `high` down, so that the range never gains a point. If the ends would meet or
// cross, it takes the fewest extra places that keep them apart.
internal fn round_inward(low: Fraction, high: Fraction, places: Size) -> Rounded {
  // Each place is a tenth of the last, so two fewer than `enough` are too few for any such range.
  enough = places_for_two_steps(high.sub(low))
  shorter = round_ends(low, high, max(places, enough - 1))
  if shorter.low.compare(shorter.high) < 0 { shorter } else { round_ends(low, high, enough) }
}

// Writes a probability as a percentage, such as "25.0%".
internal fn percentage(probability: Fraction, places: Size) -> Text {
  "{probability.mul(Fraction.from_int(100)).to_fixed(places)}%"
}

// Returns the fewest places, from 1, at which the width is more than two steps of the last digit.
// A range of that width then has room for each end to move by a step.
fn places_for_two_steps(width: Fraction) -> Size {
  steps = width.denominator.div_rounded(width.numerator.mul_int(50), :floor)
    else panic("a range has some width")
  steps.magnitude.decimal().size
}

fn round_ends(low: Fraction, high: Fraction, places: Size) -> Rounded {
  Rounded { low: round(low, places, :ceiling), high: round(high, places, :floor), places }
}

// Rounds a probability so that its percentage has this many decimal places.
internal fn round(probability: Fraction, places: Size, direction: Round) -> Fraction {
  scale = Integer.from_int(10).pow(places).mul_int(100)
  steps = probability.numerator.mul(scale).div_rounded(probability.denominator, direction)
    else panic("a denominator is never 0")
  fraction.reduce(steps, scale)
}
