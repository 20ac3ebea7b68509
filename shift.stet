// Moves one condition's probability, while the others keep their proportions.

part of odds

// `rest` is the probabilities when the moving condition's is 0.
internal type Shift { internal readonly condition: Size, internal readonly rest: Probabilities }
  claim @condition < @rest.weights.size and @rest.weights[@condition].value() == 0

// Returns none if the condition is certain, since the others then have no proportions.
internal fn Probabilities.shift(self, condition: Size) -> Shift? {
  require condition < @weights.size
  claim (result is none) == (@weights[condition].value() >= @total.value())
  claim if result is some(shift) {
    shift.condition == condition and shift.keeps_proportions(self)
  }

  if @weights[condition].compare(@total) >= 0 { return none }
  var weights = @weights
  weights[condition] = Integer.from_int(0)
  Shift { condition, rest: Probabilities { weights, total: @total.sub(@weights[condition]) } }
}

// With only two conditions, the other one takes whatever is left.
internal fn Shift.between_two(condition: Size) -> Shift {
  require condition < 2
  claim result.condition == condition and result.rest.weights.size == 2

  weights: List<Integer> = [Integer.from_int(condition), Integer.from_int(1 - condition)]
  Shift { condition, rest: Probabilities { weights, total: Integer.from_int(1) } }
}

// Returns all the probabilities when the moving condition's is `point`.
internal fn Shift.at(self, point: Fraction) -> Probabilities {
  proved require point.is_probability()
  claim @is_at(result, point)

  others = point.denominator.sub(point.numerator)
  var weights = @rest.weights.map(weight => weight.mul(others))
  weights[@condition] = @rest.total.mul(point.numerator)
  proof shifted_sum(self, weights, point, weights.size)
  Probabilities { weights, total: @rest.total.mul(point.denominator) }
}

// Returns the expected value of the numbers as a line over the moving probability, times
// `rest.total`.
internal fn Shift.line(self, numbers: [Integer]) -> Line {
  require numbers.size == @rest.weights.size
  claim @is_line(result, numbers)

  start = sums.weigh(@rest.weights, numbers)
  Line { slope: numbers[@condition].mul(@rest.total).sub(start), start }
}

internal spec fn Shift.keeps_proportions(self, given: Probabilities) -> Bool {
  @rest.weights.size == given.weights.size
    and every j, weight in given.weights { j == @condition or @rest.weights[j] == weight }
}

internal spec fn Shift.is_at(self, probabilities: Probabilities, point: Fraction) -> Bool {
  probabilities.total.value() == @rest.total.value() * point.bottom()
    and @has_weights(probabilities.weights, point)
}

internal spec fn Shift.has_weights(self, weights: [Integer], point: Fraction) -> Bool {
  weights.size == @rest.weights.size and every j, weight in weights {
    weight.value()
      == if j == @condition {
        @rest.total.value() * point.top()
      } else {
        @rest.weights[j].value() * (point.bottom() - point.top())
      }
  }
}

// The line runs from the mean when the condition is impossible to the number when it's certain.
internal spec fn Shift.is_line(self, line: Line, numbers: [Integer]) -> Bool {
  numbers.size == @rest.weights.size
    and line.start.value() == sums.weighted(@rest.weights, numbers)
    and line.start.value() + line.slope.value() == numbers[@condition].value() * @rest.total.value()
}

// A line's height at a point is the mean under the probabilities at that point.
internal proof fn Shift.height_is_mean(
  self,
  line: Line,
  numbers: [Integer],
  probabilities: Probabilities,
  point: Fraction,
) {
  require @is_line(line, numbers), @is_at(probabilities, point)
  claim line.height(point) == sums.weighted(probabilities.weights, numbers)

  shifted_mean(self, probabilities.weights, numbers, point, numbers.size)
}

proof fn shifted_sum(shift: Shift, weights: [Integer], point: Fraction, count: Int) {
  require shift.has_weights(weights, point), 0 <= count <= weights.size
  claim sums.sum_of_first(weights, count)
    == sums.sum_of_first(shift.rest.weights, count) * (point.bottom() - point.top())
      + if shift.condition < count { shift.rest.total.value() * point.top() } else { 0 }

  if count > 0 { shifted_sum(shift, weights, point, count - 1) }
}

proof fn shifted_mean(
  shift: Shift,
  weights: [Integer],
  numbers: [Integer],
  point: Fraction,
  count: Int,
) {
  require shift.has_weights(weights, point),
    numbers.size == weights.size,
    0 <= count <= weights.size
  claim sums.weighted_first(weights, numbers, count)
    == sums.weighted_first(shift.rest.weights, numbers, count) * (point.bottom() - point.top())
      + if shift.condition < count {
        shift.rest.total.value() * point.top() * numbers[shift.condition].value()
      } else {
        0
      }

  if count > 0 { shifted_mean(shift, weights, numbers, point, count - 1) }
}
