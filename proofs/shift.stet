// Lemmas about a shifting probability.

part of odds

proof fn shifted_sum(shift: Shift, weights: [Integer], scale: Int, count: Int) {
  require weights.size == shift.rest.weights.size, 0 <= count <= weights.size
  require every j, weight in weights {
    j == shift.condition or weight.value() == shift.rest.weights[j].value() * scale
  }

  claim sums.sum_of_first(weights, count)
    == sums.sum_of_first(shift.rest.weights, count) * scale
      + if shift.condition < count { weights[shift.condition].value() } else { 0 }

  if count > 0 { shifted_sum(shift, weights, scale, count - 1) }
}

// Ramps are in the same order as the means, under any probabilities that the shift passes through.
internal proof fn Shift.heights_order_means(
  self,
  a: Ramp,
  a_numbers: [Integer],
  b: Ramp,
  b_numbers: [Integer],
  probabilities: Probabilities,
  point: Fraction,
) {
  require @is_ramp(a, a_numbers), @is_ramp(b, b_numbers), @passes_through(probabilities, point)
  claim (a.height(point) <= b.height(point))
    == (sums.weighted(probabilities.weights, a_numbers)
      <= sums.weighted(probabilities.weights, b_numbers))

  height_by_mean(self, a, a_numbers, probabilities, point)
  height_by_mean(self, b, b_numbers, probabilities, point)
}

internal proof fn height_by_mean(
  shift: Shift,
  ramp: Ramp,
  numbers: [Integer],
  probabilities: Probabilities,
  point: Fraction,
) {
  require shift.is_ramp(ramp, numbers), shift.passes_through(probabilities, point)
  claim ramp.height(point) * probabilities.total.value()
    == sums.weighted(probabilities.weights, numbers) * (shift.rest.total.value() * point.bottom())

  (weight, total) = (probabilities.weights[shift.condition].value(), probabilities.total.value())
  proportional_mean(shift, probabilities, numbers, numbers.size)
  multiply_both_sides(point.top() * total, weight * point.bottom(), ramp.slope.value())
}

proof fn proportional_mean(
  shift: Shift,
  probabilities: Probabilities,
  numbers: [Integer],
  count: Int,
) {
  require probabilities.has_proportions_of(shift.rest, shift.condition)
  require numbers.size == probabilities.weights.size, 0 <= count <= numbers.size

  spec moving = shift.condition
  claim sums.weighted_first(probabilities.weights, numbers, count) * shift.rest.total.value()
    == sums.weighted_first(shift.rest.weights, numbers, count) * probabilities.weight_apart_from(
      moving
    )
      + if moving < count {
        probabilities.weights[moving].value() * numbers[moving].value() * shift.rest.total.value()
      } else {
        0
      }

  if count > 0 {
    proportional_mean(shift, probabilities, numbers, count - 1)
    j = count - 1
    if j != moving {
      multiply_both_sides(
        probabilities.weights[j].value() * shift.rest.total.value(),
        shift.rest.weights[j].value() * probabilities.weight_apart_from(moving),
        numbers[j].value(),
      )
    }
  }
}

// With only two conditions, the other one has all of what's left.
internal proof fn Probabilities.pair_keeps_proportions(self, given: Probabilities, condition: Int) {
  claim if @weights.size == given.weights.size == 2 and 0 <= condition < 2 {
    @has_proportions_of(given, condition)
  } by {
    prove @weight_apart_from(condition) == @weights[1 - condition].value()
    prove given.weight_apart_from(condition) == given.weights[1 - condition].value()
  }
}

internal proof fn Probabilities.gives_probability(self, condition: Int, point: Fraction) {
  require @gives(condition, point)
  claim point.is_probability()

  weight_within_sum(@weights, condition, @weights.size)
}

proof fn weight_within_sum(weights: [Integer], at: Int, count: Int) {
  require 0 <= at < weights.size, 0 <= count <= weights.size
  require every weight in weights { weight.value() >= 0 }
  claim sums.sum_of_first(weights, count) >= if at < count { weights[at].value() } else { 0 }

  if count > 0 { weight_within_sum(weights, at, count - 1) }
}
