// Says what to do after each result of an inspection, and what the inspection is worth.

part of payoff

pub data Appraisal {
  // One for each result, in the inspection's order.
  outcomes: List<Outcome>,
  // How much the inspection raises the expected payoff over acting now, before its cost.
  worth: Fraction,
  // The expected payoff with the inspection, after its cost.
  payoff: Fraction,
}

// A result, and the chance of seeing it. Nothing comes after one whose chance is 0.
pub data Outcome { name: Text, chance: Fraction, after: Update? }

// The conditions' probabilities once a result has been seen, and the choice by expected value under
// those. Its score is before the inspection's cost.
pub data Update { probabilities: Probabilities, choice: Choice }

// Returns each of the inspection's results with the best actions after it, and what it's worth.
pub fn Table.appraise(self, inspection: Inspection, probabilities: Probabilities) -> Appraisal
    fails InspectionError | OddsMismatch {
  claim succeeds == @can_appraise(inspection, probabilities)
  claim if succeeds {
    result.outcomes.size == inspection.results.size and every seen, outcome in result.outcomes {
      @is_outcome(inspection, seen, probabilities, outcome)
    }
  }

  // The worth is what the best plan gains, and the payoff is what it's left with after the cost.
  claim if succeeds {
    denominator = inspection.denominator.value()
    @is_best_plan_sum(inspection, probabilities, @informed(inspection, probabilities))
      and @is_mean(result.worth, @gain(inspection, probabilities), denominator, probabilities)
      and @is_mean(result.payoff, @net(inspection, probabilities), denominator, probabilities)
  } by {
    informed_is_best_plan(self, inspection, probabilities)
  }

  // It's never below 0 or above the ceiling.
  claim if succeeds { result.worth.top() >= 0 }
  claim if succeeds and @ceiling(probabilities) returns ceiling {
    not ceiling.is_below(result.worth)
  }

  // An action that's worse than another under every condition is never picked.
  claim if succeeds {
    every outcome in result.outcomes {
      if outcome.after is some(update) { @has_none_always_worse(update.choice.actions) }
    }
  }

  @check_fit(inspection)
  @check_odds(probabilities.weights.size)

  informed = @informed_sum(inspection, probabilities)
  gain = informed.sub(@best_sum(probabilities.weights).mul(inspection.denominator))
  worth = @mean(gain, inspection.total_weight(probabilities))
  proof worth_is_bounded(self, inspection, probabilities, worth)
  Appraisal {
    outcomes: List.filled_by(inspection.results.size, r => @outcome(inspection, r, probabilities)),
    worth,
    payoff: @payoff_with(inspection, probabilities),
  }
}

// Returns the worth of knowing the condition for certain, which no inspection's worth exceeds.
pub fn Table.ceiling(self, probabilities: Probabilities) -> Fraction fails OddsMismatch {
  claim succeeds == (probabilities.weights.size == @conditions.size)
  claim if succeeds {
    @is_mean(result, @certain_gain(probabilities), 1, probabilities)
  }

  @check_odds(probabilities.weights.size)

  certain = sums.weigh(probabilities.weights, @best_row)
  @mean(certain.sub(@best_sum(probabilities.weights)), probabilities.total)
}

fn Table.check_fit(self, inspection: Inspection) fails InspectionError {
  if inspection.chances.size != @conditions.size { fail :wrong_condition_count(inspection.name) }
}

fn Table.outcome(
  self,
  inspection: Inspection,
  seen: Size,
  probabilities: Probabilities,
) -> Outcome {
  proved require @can_appraise(inspection, probabilities) and seen < inspection.results.size
  claim succeeds and @is_outcome(inspection, seen, probabilities, result)
  claim if succeeds and result.after is some(update) {
    @has_none_always_worse(update.choice.actions)
  }

  weights = inspection.weights_with(seen, probabilities)
  proof weights_give_chance(inspection, seen, probabilities, weights, weights.size)
  Outcome {
    name: inspection.results[seen],
    chance: fraction.reduce(sums.add_up(weights), inspection.total_weight(probabilities)),
    after: Probabilities.in_proportion(weights)
      .map(updated => Update { choice: @choose(:expected_value(updated)), probabilities: updated }),
  }
}

fn Table.payoff_with(self, inspection: Inspection, probabilities: Probabilities) -> Fraction {
  proved require @can_appraise(inspection, probabilities)
  claim @is_mean(
    result,
    @net(inspection, probabilities),
    inspection.denominator.value(),
    probabilities,
  )

  net = @informed_sum(inspection, probabilities).sub(@cost_of(inspection, probabilities))
  @mean(net, inspection.total_weight(probabilities))
}

// Returns the cost over the same denominator as `informed_sum`.
fn Table.cost_of(self, inspection: Inspection, probabilities: Probabilities) -> Integer {
  claim result.value() == @cost_sum(inspection, probabilities)

  inspection.fee.mul(@denominator).mul(probabilities.total)
}

// Adds up the best weighted sum after each result. Each result's action can be picked by itself, so
// there's no need to go through the plans.
fn Table.informed_sum(self, inspection: Inspection, probabilities: Probabilities) -> Integer {
  proved require @can_appraise(inspection, probabilities)
  claim result.value() == @informed(inspection, probabilities)

  var sum = Integer.from_int(0)
  for seen in 0..inspection.results.size {
    // The sum has the best action's part after each earlier result.
    invariant sum.value() == @informed_first(inspection, probabilities, seen)

    weights = inspection.weights_with(seen, probabilities)
    proof weights_give_best(self, inspection, seen, probabilities, weights)
    sum = sum.add(@best_sum(weights))
  }

  sum
}

fn Table.best_sum(self, weights: [Integer]) -> Integer {
  proved require weights.size == @conditions.size
  claim result.value() == @best_weighted(weights)

  sums.highest(@rows.map(row => sums.weigh(weights, row)))
}

spec fn Table.can_appraise(self, inspection: Inspection, probabilities: Probabilities) -> Bool {
  inspection.chances.size == @conditions.size and probabilities.weights.size == @conditions.size
}

// The probabilities after a result follow Bayes' rule, and the choice is the best under them.
spec fn Table.is_outcome(
  self,
  inspection: Inspection,
  seen: Int,
  probabilities: Probabilities,
  outcome: Outcome,
) -> Bool {
  chance = inspection.chance_of_first(seen, probabilities, @conditions.size)
  0 <= seen < inspection.results.size
    and outcome.name == inspection.results[seen]
    and outcome.chance.is_ratio(
      chance,
      inspection.denominator.value() * probabilities.total.value(),
    )
    and (outcome.after is none) == (chance == 0)
    and if outcome.after is some(update) {
      inspection.are_weights_with(update.probabilities.weights, seen, probabilities)
        and @is_choice(update.choice.actions, update.probabilities)
        and @is_selection(update.choice.actions)
        and @is_mean(
          update.choice.score,
          @best_weighted(update.probabilities.weights),
          1,
          update.probabilities,
        )
    }
}

// Whether it's the expected value that a weighted sum stands for. `denominator` is that of any
// inspection's chances in the sum, or else 1.
spec fn Table.is_mean(
  self,
  mean: Fraction,
  sum: Int,
  denominator: Int,
  probabilities: Probabilities,
) -> Bool {
  mean.is_ratio(sum, @denominator.value() * (denominator * probabilities.total.value()))
}

// How much more the best plan brings than the best action, before the cost.
spec fn Table.gain(self, inspection: Inspection, probabilities: Probabilities) -> Int {
  @informed(inspection, probabilities)
    - @best_weighted(probabilities.weights) * inspection.denominator.value()
}

spec fn Table.certain_gain(self, probabilities: Probabilities) -> Int {
  sums.weighted(probabilities.weights, @best_row) - @best_weighted(probabilities.weights)
}

spec fn Table.net(self, inspection: Inspection, probabilities: Probabilities) -> Int {
  @informed(inspection, probabilities) - @cost_sum(inspection, probabilities)
}

spec fn Table.cost_sum(self, inspection: Inspection, probabilities: Probabilities) -> Int {
  inspection.fee.value() * @denominator.value() * probabilities.total.value()
}

spec fn Table.best_weighted(self, weights: [Integer]) -> Int {
  opaque

  claim every row in @rows { sums.weighted(weights, row) <= result }
  claim any row in @rows { sums.weighted(weights, row) == result }

  sums.max_of(@rows.map(row => sums.weighted(weights, row)))
}

spec fn Table.best_part(
  self,
  inspection: Inspection,
  seen: Int,
  probabilities: Probabilities,
) -> Int {
  opaque

  claim every row in @rows { inspection.part(seen, probabilities, row) <= result }
  claim any row in @rows { inspection.part(seen, probabilities, row) == result }

  sums.max_of(@rows.map(row => inspection.part(seen, probabilities, row)))
}

// The sum over the results of the best action's part after each.
spec fn Table.informed(self, inspection: Inspection, probabilities: Probabilities) -> Int {
  @informed_first(inspection, probabilities, inspection.results.size)
}

spec fn Table.informed_first(
  self,
  inspection: Inspection,
  probabilities: Probabilities,
  results: Int,
) -> Int {
  if results <= 0 { return 0 }
  @informed_first(inspection, probabilities, results - 1)
    + @best_part(inspection, results - 1, probabilities)
}

// A plan has the position of the action to take after each result.
spec fn Table.is_plan(self, inspection: Inspection, plan: [Int]) -> Bool {
  plan.size == inspection.results.size and every action in plan { 0 <= action < @rows.size }
}

spec fn Table.plan_sum(
  self,
  inspection: Inspection,
  probabilities: Probabilities,
  plan: [Int],
) -> Int {
  action = plan.last() else return 0
  seen = plan.size - 1
  @plan_sum(inspection, probabilities, plan[..seen])
    + inspection.part(seen, probabilities, @rows.get(action) else [])
}

// Some plan brings this much, and none brings more.
spec fn Table.is_best_plan_sum(
  self,
  inspection: Inspection,
  probabilities: Probabilities,
  sum: Int,
) -> Bool {
  opaque
  (any plan: List<Int> {
    @is_plan(inspection, plan) and @plan_sum(inspection, probabilities, plan) == sum
  })
    and every plan: List<Int> {
      if @is_plan(inspection, plan) { @plan_sum(inspection, probabilities, plan) <= sum }
    }
}
