import ./examples { forecast, picnic, radar, survey, well }
import ./helpers { inspection_of, number, numbers, odds_of, refusal_of, table_of }
import ./model
import ./samples { Draw }

fn outline(appraisal: Appraisal) -> List<Text> {
  appraisal.outcomes.map(outcome => {
    after = outcome.after else return "{outcome.name} {outcome.chance}"
    "{outcome.name} {outcome.chance}: {after.choice.actions.join("+")} for {after.choice.score}"
  })
}

test "the forecast for the picnic" {
  appraisal = picnic().appraise(forecast(), odds_of("10% 90%"))
  expect outline(appraisal)
    == ["wet 17/100: rent a tent for 950/17", "fine 83/100: go ahead for 7980/83"]
  expect appraisal.outcomes[0].after?.probabilities.list() == numbers("8/17 9/17")
  expect appraisal.outcomes[1].after?.probabilities.list() == numbers("2/83 81/83")
  expect appraisal.worth == number("53/10") and appraisal.payoff == number("873/10")
  expect picnic().ceiling(odds_of("10% 90%")) == number("10")
}

test "the survey for the well" {
  appraisal = well().appraise(survey(), odds_of("50% 30% 20%"))
  expect outline(appraisal)
    == ["none 41/100: leave for 0", "open 7/20: drill for 230/7", "closed 6/25: drill for 175/2"]
  expect appraisal.worth == number("25/2") and appraisal.payoff == number("45/2")
  expect well().ceiling(odds_of("50% 30% 20%")) == number("35")
}

test "a result that can't happen is listed with nothing after it" {
  appraisal = picnic().appraise(radar(), odds_of("0 1"))
  expect outline(appraisal) == ["wet 0", "fine 1: go ahead for 100"]
  expect appraisal.worth == number("0") and appraisal.payoff == number("92")
}

test "actions that tie after a result come together, without one that's always worse" {
  table = table_of(["a: 3 0", "worse: 2.9 -0.1", "b: 0 9"])
  look = inspection_of("look", "0", "x y never", ["3/4 1/4 0", "1/4 3/4 0"])
  expect outline(table.appraise(look, odds_of("1/2 1/2")))
    == ["x 1/2: a+b for 9/4", "y 1/2: b for 27/4", "never 0"]
}

test "the probabilities after a result go straight to the other calls" {
  wet = picnic().appraise(forecast(), odds_of("10% 90%")).outcomes[0].after
    else panic("it can rain")
  leeway = picnic().leeway("rain", wet.probabilities)
  expect leeway.choice == wet.choice and leeway.down?.probability == number("3/13")
  expect picnic().appraise(forecast(), wet.probabilities).outcomes[0].chance == number("73/170")
}

test "chances or odds for another number of conditions are refused" {
  odds = odds_of("10% 90%")
  expect picnic().appraise(survey(), odds) fails :wrong_condition_count("survey")
  expect picnic().appraise(inspection_of("bare", "0", "x", []), odds) fails :wrong_condition_count(
    "bare"
  )
  expect well().appraise(survey(), odds) fails OddsMismatch { conditions: 3, odds: 2 }
  expect well().ceiling(odds) fails OddsMismatch { conditions: 3, odds: 2 }
  expect "{InspectionError.wrong_condition_count("survey")}"
    == `"survey" doesn't have one row of chances for each of the table's conditions`
}

test "the worth is what the model's best plan gains, from 0 to the ceiling" (draw: Draw) {
  sample = draw.sample()
  (table, given) = (sample.table, sample.probabilities)
  ceiling = table.ceiling(Probabilities(given))
  expect ceiling == model.least(model.regrets(table.actions).map(row => model.mean(given, row)))

  for inspection in sample.inspections(draw.seed) {
    appraisal = table.appraise(inspection, Probabilities(given))
    expect appraisal.worth == model.worth(table.actions, inspection, given)
    expect appraisal.worth.compare(number("0")) >= 0 and appraisal.worth.compare(ceiling) <= 0
    expect appraisal.payoff
      == model.best(table.actions, given).score.add(appraisal.worth).sub(inspection.cost)
  }
}

test "each result updates the odds and the choice as the model does" (draw: Draw) {
  sample = draw.sample()
  (table, given) = (sample.table, sample.probabilities)
  for inspection in sample.inspections(draw.seed) {
    outcomes = table.appraise(inspection, Probabilities(given)).outcomes
    expect outcomes.map(outcome => outcome.name) == inspection.results
    for seen, outcome in outcomes {
      joint = model.joint(inspection, seen, given)
      expect outcome.chance == model.total(joint)
      expect (outcome.after is none) == (outcome.chance == number("0"))
      after = outcome.after else continue
      updated = joint.filter_map(chance => chance.div(outcome.chance))
      expect after.probabilities.list() == updated
      expect after.choice == model.best(table.actions, updated)
    }
  }
}

test "after any result, a call refuses only to shift a certain condition, and says so" (
  draw: Draw,
) {
  sample = draw.sample()
  (table, count) = (sample.table, sample.probabilities.size)
  if count == 1 { return }

  // It settles the first condition, or else rules it out.
  probe = inspection_of("first", "0", "yes no", List.filled_by(count, j => if j == 0 {
    "1 0"
  } else {
    "0 1"
  }))

  offer = [probe]
  for outcome in table.appraise(probe, Probabilities(sample.probabilities)).outcomes {
    odds = outcome.after?.probabilities else continue
    _ = (table.choose(:expected_value(odds)), table.ceiling(odds))
    _ = (table.appraise(probe, odds), table.decide(offer, odds))
    for column, name in table.conditions.first_items(2) {
      refusals = [
        refusal_of(() => table.flips(name, odds)),
        refusal_of(() => table.leeway(name, odds)),
        refusal_of(() => table.leeway_line(name, odds)),
        refusal_of(() => table.decision_flips(offer, name, odds)),
        refusal_of(() => table.decision_leeway(offer, name, odds)),
        refusal_of(() => table.decision_leeway_line(offer, name, odds)),
      ]

      for refusal in refusals {
        expect (refusal is none) == model.can_shift(odds.list(), column)
        if refusal is some(message) { expect message.contains("certain") }
      }
    }
  }
}
