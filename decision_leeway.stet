// Shows how far a probability can shift before the decision whether to inspect changes.

part of payoff

// The decision holds strictly between `down` and `up`. Where one is none, it holds all the way to 0
// or to 1. If the probability is already at a flip, both are that flip.
pub data DecisionLeeway {
  decision: Decision,
  // The condition's probability, as it was given.
  probability: Fraction,
  down: DecisionFlip?,
  up: DecisionFlip?,
}

// Returns the decision, and its nearest flip on each side of a condition's probability.
pub fn Table.decision_leeway(
  self,
  inspections: [Inspection],
  condition: Str,
  probabilities: Probabilities,
) -> DecisionLeeway fails InspectionError | ShiftError | OddsMismatch {
  claim succeeds == (@is_offer(inspections) and @can_shift(condition, probabilities))
  claim if succeeds and @decide(inspections, probabilities) returns decision {
    result.decision == decision
  }

  claim if succeeds {
    @is_shifted(condition, probabilities, result.probability, probabilities)
  }

  claim if succeeds and @decision_flips(inspections, condition, probabilities) returns flips {
    are_nearest(result.down, result.up, flips, result.probability)
  }

  claim if succeeds { are_around(result.down, result.up, result.probability) }

  // The decision holds all through the leeway.
  claim if succeeds {
    @decision_holds_within(inspections, condition, probabilities, result)
  }

  flips = @decision_flips(inspections, condition, probabilities)
  probability = probabilities.list()[@column_of(condition)]
  leeway = DecisionLeeway {
    decision: @decide(inspections, probabilities),
    down: nearest_down(flips, probability),
    up: nearest_up(flips, probability),
    probability,
  }

  proof decision_holds(self, inspections, condition, probabilities, flips, leeway)
  leeway
}

spec fn Table.decision_holds_within(
  self,
  inspections: [Inspection],
  condition: Str,
  given: Probabilities,
  leeway: DecisionLeeway,
) -> Bool {
  opaque
  every point: Fraction {
    every shifted: Probabilities {
      if @is_shifted(condition, given, point, shifted)
          and is_within(leeway.down, leeway.up, point) {
        @is_decision(inspections, leeway.decision.options, shifted)
      }
    }
  }
}

proof fn decision_holds(
  table: Table,
  inspections: [Inspection],
  condition: Str,
  given: Probabilities,
  flips: [DecisionFlip],
  leeway: DecisionLeeway,
) {
  require table.decision_changes_only_at(inspections, condition, given, points_of(flips))
  require are_nearest(leeway.down, leeway.up, flips, leeway.probability)
  require table.is_shifted(condition, given, leeway.probability, given)
  require table.is_decision(inspections, leeway.decision.options, given)
  claim are_around(leeway.down, leeway.up, leeway.probability) by {
    nearest_are_around(leeway.down, leeway.up, flips, given, leeway.probability)
  }

  claim table.decision_holds_within(inspections, condition, given, leeway)

  prove every point: Fraction {
    every shifted: Probabilities {
      if table.is_shifted(condition, given, point, shifted)
          and is_within(leeway.down, leeway.up, point) {
        table.is_decision(inspections, leeway.decision.options, shifted)
      }
    }
  } by {
    span_is_a_gap(leeway.down, leeway.up, flips, leeway.probability, point)
  }
}
