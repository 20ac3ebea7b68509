// Says what to do after each result of an inspection, and what the inspection is worth.

part of payoff

pub data Appraisal {
  // One for each result, in the inspection's order.
  outcomes: List<Outcome>,
  // How much the inspection raises the expected payoff over acting now, before its cost.
  worth: Fraction,
  // The expected payoff with the inspection, after its cost.
  payoff: Fraction,
}

// A result, and the chance of seeing it. Nothing comes after one whose chance is 0.
pub data Outcome { name: Text, chance: Fraction, after: Update? }

// The conditions' probabilities once a result has been seen, and the choice by expected value under
// those. Its score is before the inspection's cost.
pub data Update { probabilities: Probabilities, choice: Choice }

// Returns each of the inspection's results with the best actions after it, and what it's worth.
pub fn Table.appraise(self, inspection: Inspection, probabilities: Probabilities) -> Appraisal
    fails InspectionError | OddsMismatch {
  @check_fit(inspection)
  @check_odds(probabilities.weights.size)

  informed = @informed_sum(inspection, probabilities)
  gain = informed.sub(@best_sum(probabilities.weights).mul(inspection.denominator))
  Appraisal {
    outcomes: List.filled_by(inspection.results.size, r => @outcome(inspection, r, probabilities)),
    worth: @mean(gain, inspection.total_weight(probabilities)),
    payoff: @payoff_with(inspection, probabilities),
  }
}

// Returns the worth of knowing the condition for certain, which no inspection's worth exceeds.
pub fn Table.ceiling(self, probabilities: Probabilities) -> Fraction fails OddsMismatch {
  @check_odds(probabilities.weights.size)

  certain = sums.weigh(probabilities.weights, @best_row)
  @mean(certain.sub(@best_sum(probabilities.weights)), probabilities.total)
}

fn Table.check_fit(self, inspection: Inspection) fails InspectionError {
  if inspection.chances.size != @conditions.size { fail :wrong_condition_count(inspection.name) }
}

fn Table.outcome(
  self,
  inspection: Inspection,
  seen: Size,
  probabilities: Probabilities,
) -> Outcome {
  weights = inspection.weights_with(seen, probabilities)
  Outcome {
    name: inspection.results[seen],
    chance: fraction.reduce(sums.add_up(weights), inspection.total_weight(probabilities)),
    after: Probabilities.in_proportion(weights)
      .map(updated => Update { choice: @choose(:expected_value(updated)), probabilities: updated }),
  }
}

fn Table.payoff_with(self, inspection: Inspection, probabilities: Probabilities) -> Fraction {
  net = @informed_sum(inspection, probabilities).sub(@cost_of(inspection, probabilities))
  @mean(net, inspection.total_weight(probabilities))
}

// Returns the cost over the same denominator as `informed_sum`.
fn Table.cost_of(self, inspection: Inspection, probabilities: Probabilities) -> Integer {
  inspection.fee.mul(@denominator).mul(probabilities.total)
}

// Adds up the best weighted sum after each result. Each result's action can be picked by itself, so
// there's no need to go through the plans.
fn Table.informed_sum(self, inspection: Inspection, probabilities: Probabilities) -> Integer {
  var sum = Integer.from_int(0)
  for seen in 0..inspection.results.size {
    sum = sum.add(@best_sum(inspection.weights_with(seen, probabilities)))
  }

  sum
}

fn Table.best_sum(self, weights: [Integer]) -> Integer {
  sums.highest(@rows.map(row => sums.weigh(weights, row)))
}
