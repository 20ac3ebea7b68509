// Finds the probabilities at which the decision whether to inspect changes.

part of payoff

// A point at which the best options differ from those just below it, or those just above it.
pub data DecisionFlip {
  // The moving condition's probability.
  probability: Fraction,
  // Every condition's probability there.
  probabilities: Probabilities,
  // The options that are best exactly there, and the expected payoff that they share, after costs.
  tied: List<Option>,
  payoff: Fraction,
  // The options that are best just below and just above. None are below 0 or above 1.
  below: List<Option>,
  above: List<Option>,
}

DecisionFlip is AnyFlip {
  fn point(self) -> Fraction { @probability }
}

// Moves a condition's probability from 0 to 1, as `flips` does, and returns each point at which the
// best options change, in rising order. A change of action within the same options doesn't count.
pub fn Table.decision_flips(
  self,
  inspections: [Inspection],
  condition: Str,
  probabilities: Probabilities? = none,
) -> List<DecisionFlip> fails InspectionError | ShiftError | OddsMismatch {
  @check_offer(inspections)
  shift = @shift(condition, probabilities)

  // The curves are compared in whole numbers, so they need one denominator.
  denominators = List.filled_by(inspections.size + 1, at => denominator_of(inspections, at))
  (common, factors) = fraction.factors_to_common(denominators)
  curves = List.filled_by(
    factors.size,
    at => envelope.scale(@curve_of(inspections, at, shift), factors[at]),
  )

  envelope.changes(curves).map(standing => @decision_flip_at(inspections, shift, common, standing))
}

fn denominator_of(inspections: [Inspection], option: Size) -> Integer {
  if option == 0 { Integer.from_int(1) } else { inspections[option - 1].denominator }
}

// Returns the option's expected payoff as a curve over the moving probability, times the
// denominators of the table, the option and the shift.
fn Table.curve_of(self, inspections: [Inspection], option: Size, shift: Shift) -> List<Line> {
  if option == 0 { @lines(shift) } else { @curve_with(inspections[option - 1], shift) }
}

// Takes off the cost, and adds what the best action brings after each result.
fn Table.curve_with(self, inspection: Inspection, shift: Shift) -> List<Line> {
  cost = @cost_of(inspection, shift.rest)
  var curve: List<Line> = [Line { start: cost.neg(), slope: Integer.from_int(0) }]
  for seen in 0..inspection.results.size {
    curve = envelope.add(curve, @lines_after(inspection, seen, shift))
  }

  curve
}

// Returns a line for each action, of what it adds to the expected payoff if it follows this result.
fn Table.lines_after(self, inspection: Inspection, seen: Size, shift: Shift) -> List<Line> {
  column = inspection.column(seen)
  @rows.map(row => shift.line(sums.multiply(column, row)))
}

fn Table.decision_flip_at(
  self,
  inspections: [Inspection],
  shift: Shift,
  common: Integer,
  standing: Standing,
) -> DecisionFlip {
  point = standing.point
  scale = fraction.multiply_denominators(shift.rest.total, point.denominator)
  DecisionFlip {
    probability: point,
    probabilities: shift.at(point),
    tied: marked_options(inspections, standing.tied),
    payoff: @mean(standing.height, fraction.multiply_denominators(common, scale)),
    below: marked_options(inspections, standing.below),
    above: marked_options(inspections, standing.above),
  }
}
