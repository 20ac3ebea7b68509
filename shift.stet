// Moves one condition's probability, while the others keep their proportions.

part of odds

// `rest` is the probabilities when the moving condition's is 0.
internal type Shift { internal readonly condition: Size, internal readonly rest: Probabilities }
  claim @condition < @rest.weights.size and @rest.weights[@condition].value() == 0

// Returns none if the condition is certain, since the others then have no proportions.
internal fn Probabilities.shift(self, condition: Size) -> Shift? {
  require condition < @weights.size
  claim (result is none) == (@weights[condition].value() >= @total.value())
  claim if result is some(shift) {
    shift.condition == condition and shift.keeps_proportions(self)
  }

  if @weights[condition].compare(@total) >= 0 { return none }
  var weights = @weights
  weights[condition] = Integer.from_int(0)
  Shift { condition, rest: Probabilities { weights, total: @total.sub(@weights[condition]) } }
}

// With only two conditions, the other one takes whatever is left.
internal fn Shift.between_two(condition: Size) -> Shift {
  require condition < 2
  claim result.condition == condition and result.rest.weights.size == 2

  weights: List<Integer> = [Integer.from_int(condition), Integer.from_int(1 - condition)]
  Shift { condition, rest: Probabilities { weights, total: Integer.from_int(1) } }
}

// Returns all the probabilities when the moving condition's is `point`.
internal fn Shift.at(self, point: Fraction) -> Probabilities {
  proved require point.is_probability()
  claim @passes_through(result, point)

  (moving, scale) = @factors_at(point)
  var weights = @rest.weights.map(weight => weight.mul(scale))
  weights[@condition] = moving
  proof shifted_sum(self, weights, scale.value(), weights.size)
  Probabilities { total: @rest.total.mul(scale).add(weights[@condition]), weights }
}

// Returns the moving condition's weight at the point, and what the others' are multiplied by. They
// are in lowest terms, since a flip's point has most of `rest.total` in it, which would otherwise
// double the digits of every weight.
fn Shift.factors_at(self, point: Fraction) -> (Integer, Integer) {
  proved require point.is_probability()
  claim result.0.value() >= 0 and result.1.value() >= 0 and result.0.value() + result.1.value() > 0
  claim result.0.value() * (point.bottom() - point.top())
    == @rest.total.value() * point.top() * result.1.value()

  others = point.denominator.sub(point.numerator)
  if others.is_zero() { return (Integer.from_int(1), Integer.from_int(0)) }
  ratio = fraction.reduce(@rest.total.mul(point.numerator), others)
  (ratio.numerator, ratio.denominator)
}

// Returns the expected value of the numbers as a ramp over the moving probability, times
// `rest.total`.
internal fn Shift.ramp(self, numbers: [Integer]) -> Ramp {
  require numbers.size == @rest.weights.size
  claim @is_ramp(result, numbers)

  start = sums.weigh(@rest.weights, numbers)
  Ramp { slope: numbers[@condition].mul(@rest.total).sub(start), start }
}

// Whether the condition's probability is this point.
internal spec fn Probabilities.gives(self, condition: Int, point: Fraction) -> Bool {
  0 <= condition < @weights.size and point.is_ratio(@weights[condition].value(), @total.value())
}

// Whether each other condition has the same share of what this condition leaves as it has in
// `given`.
internal spec fn Probabilities.has_proportions_of(
  self,
  given: Probabilities,
  condition: Int,
) -> Bool {
  @weights.size == given.weights.size and every j, weight in @weights {
    j == condition
      or weight.value() * given.weight_apart_from(condition)
        == given.weights[j].value() * @weight_apart_from(condition)
  }
}

internal spec fn Probabilities.weight_apart_from(self, condition: Int) -> Int {
  if 0 <= condition < @weights.size {
    @total.value() - @weights[condition].value()
  } else {
    @total.value()
  }
}

// Whether the shift has these probabilities at the point, however they're written.
internal spec fn Shift.passes_through(self, probabilities: Probabilities, point: Fraction) -> Bool {
  probabilities.gives(@condition, point) and probabilities.has_proportions_of(@rest, @condition)
}

internal spec fn Shift.keeps_proportions(self, given: Probabilities) -> Bool {
  @rest.weights.size == given.weights.size
    and @rest.total.value() == given.weight_apart_from(@condition)
    and every j, weight in given.weights { j == @condition or @rest.weights[j] == weight }
}

// The ramp runs from the mean when the condition is impossible to the number when it's certain.
internal spec fn Shift.is_ramp(self, ramp: Ramp, numbers: [Integer]) -> Bool {
  numbers.size == @rest.weights.size
    and ramp.start.value() == sums.weighted(@rest.weights, numbers)
    and ramp.start.value() + ramp.slope.value() == numbers[@condition].value() * @rest.total.value()
}
