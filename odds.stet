// What's known about how likely the conditions are.

import big { Integer }
import ./envelope { Ramp }
import ./fraction { Fraction }
import ./sums { sum_of }

part ranges, worst_odds, shift, proofs/shift

pub type OddsError =
  | not_a_probability(Fraction)
  | wrong_total(Fraction)
  | backward_range(Bounds)
  | lows_too_high(Fraction)
  | highs_too_low(Fraction)

pub OddsError is Shown {
  fn text(self) -> Text {
    match self {
      :not_a_probability(number) => "{number} isn't a probability, from 0 to 1"
      :wrong_total(total) => "the probabilities add up to {total}, and not to 1"
      :backward_range(bounds) => "the range from {bounds.low} to {bounds.high} runs backward"
      :lows_too_high(total) => "the ranges' lows add up to {total}, which is more than 1"
      :highs_too_low(total) => "the ranges' highs add up to {total}, which is less than 1"
    }
  }
}

// A probability for each condition, in the order of a table's conditions. Each is kept as its
// weight over one total, so that an expected payoff is a sum of whole numbers.
pub type Probabilities {
  internal readonly weights: List<Integer>,
  internal readonly total: Integer,
}
  claim every weight in @weights { weight.value() >= 0 }
  claim sum_of(@weights) == @total.value() and @total.value() > 0

// Fails unless each is from 0 to 1, and they add up to exactly 1.
pub fn Probabilities.new(probabilities: [Fraction]) -> Probabilities fails OddsError {
  claim if succeeds { result.is_exactly(probabilities) }
  claim succeeds
    == (probabilities.all(each => each.is_probability())
      and fraction.total_of(probabilities).is_one())

  for probability in probabilities { check_probability(probability) }
  total = fraction.common_denominator(probabilities)
  weights = fraction.numerators_over(probabilities, total)
  sum = sums.add_up(weights)
  proof fraction.total_by_numerators(probabilities, weights, total.value())
  proof sum.equals_by_value(total)
  if sum != total { fail :wrong_total(fraction.reduce(sum, total)) }
  Probabilities { weights, total }
}

// Returns the probabilities that are in proportion to the weights, or none if those are all 0.
internal fn Probabilities.in_proportion(take weights: List<Integer>) -> Probabilities? {
  proved require every weight in weights { weight.value() >= 0 }
  claim (result is none) == (sum_of(old weights) == 0)
  claim if result is some(found) { found.weights == old weights }

  total = sums.add_up(weights)
  if total.is_zero() { return none }
  Probabilities { weights, total }
}

pub fn Probabilities.list(self) -> List<Fraction> {
  claim @is_exactly(result)

  @weights.map(weight => fraction.reduce(weight, @total))
}

pub spec fn Probabilities.is_exactly(self, probabilities: [Fraction]) -> Bool {
  @weights.size == probabilities.size and every i, probability in probabilities {
    probability.is_ratio(@weights[i].value(), @total.value())
  }
}

fn check_probability(number: Fraction) fails OddsError {
  claim succeeds == number.is_probability()

  if number.compare(Fraction.from_int(0)) < 0 or number.compare(Fraction.from_int(1)) > 0 {
    fail :not_a_probability(number)
  }
}
