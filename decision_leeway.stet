// Shows how far a probability can shift before the decision whether to inspect changes.

part of payoff

// The decision holds strictly between `down` and `up`. Where one is none, it holds all the way to 0
// or to 1. If the probability is already at a flip, both are that flip.
pub data DecisionLeeway {
  decision: Decision,
  // The condition's probability, as it was given.
  probability: Fraction,
  down: DecisionFlip?,
  up: DecisionFlip?,
}

// Returns the decision, and its nearest flip on each side of a condition's probability.
pub fn Table.decision_leeway(
  self,
  inspections: [Inspection],
  condition: Str,
  probabilities: Probabilities,
) -> DecisionLeeway fails InspectionError | ShiftError | OddsMismatch {
  flips = @decision_flips(inspections, condition, probabilities)
  probability = probabilities.list()[@column_of(condition)]
  DecisionLeeway {
    decision: @decide(inspections, probabilities),
    down: nearest_down(flips, probability),
    up: nearest_up(flips, probability),
    probability,
  }
}
