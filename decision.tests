import ./examples { forecast, picnic, radar, survey, well }
import ./helpers { inspection_of, number, odds_of }
import ./model
import ./samples { Draw }

fn decided(inspections: [Inspection], odds: Str = "10% 90%") -> Text {
  decision = picnic().decide(inspections, odds_of(odds))
  "{decision.options.map(option => "{option}").join(" or ")} for {decision.payoff}"
}

expect decided([forecast(), radar()]) == `buy "forecast" for 873/10`
expect decided([forecast("5.3"), radar("10")]) == `act now or buy "forecast" or buy "radar" for 84`
expect decided([radar("10"), forecast("5.3")]) == `act now or buy "radar" or buy "forecast" for 84`
expect decided([radar()], "0 1") == "act now for 100"
expect decided([]) == "act now for 84"
expect decided([], "3/13 10/13") == "act now for 820/13"

expect well().decide([survey()], odds_of("50% 30% 20%"))
  == Decision { options: [:buy("survey")], payoff: number("45/2") }

test "no name makes an inspection pass for acting now" {
  name = each("act now", "act_now", "")
  useless = inspection_of(name, "0", "nothing", ["1", "1"])
  options = picnic().decide([useless], odds_of("10% 90%")).options
  expect options == [:act_now, :buy(name)] and "{options[0]}" != "{options[1]}"
}

test "a list with a repeated name or a misfit is refused" {
  expect decided([forecast(), radar(), forecast(each("2", "3"))]) fails :repeated_inspection(
    "forecast"
  )
  expect decided([forecast(), survey()]) fails :wrong_condition_count("survey")
  expect decided([], "1") fails OddsMismatch { conditions: 2, odds: 1 }
  expect "{InspectionError.repeated_inspection("radar")}" == `two inspections are named "radar"`
}

test "the decision is the model's" (draw: Draw) {
  sample = draw.sample()
  inspections = sample.inspections(draw.seed)
  expect sample.table.decide(inspections, Probabilities(sample.probabilities))
    == model.decision(sample.table.actions, inspections, sample.probabilities)
}
