// What a line refuses, and which error comes first.

import ./examples { forecast, picnic, survey, well }
import ./helpers { inspection_of, numbers, odds_of, refusal_of, table_of }
import ./payoff { Inspection, InvalidPlaces, OddsMismatch, Probabilities }

test "any other number of places is refused" {
  places = each(-1, 13, Int.min_value(), Int.max_value())
  expect picnic().leeway_line("rain", odds_of("10% 90%"), places) fails InvalidPlaces { places }
}

expect "{InvalidPlaces { places: 13 }}" == "a line can have from 0 to 12 decimal places, not 13"

test "a line refuses what its leeway does, whatever the places" {
  places = each(1, 13)
  expect picnic().leeway_line("snow", odds_of("10% 90%"), places) fails :unknown_condition("snow")
  expect picnic().leeway_line("rain", odds_of("1"), places) fails OddsMismatch {
    conditions: 2,
    odds: 1,
  }

  expect table_of(["a: 1"]).leeway_line("c0", odds_of("1"), places) fails :only_condition
  expect well().leeway_line("dry", odds_of("1 0 0"), places) fails :needs_proportions
}

test "after a result that settles the condition, only its own line is refused, with the reason" {
  core = inspection_of("core", "0", "dust mud", ["1 0", "0 1", "0 1"])
  outcomes = well().appraise(core, odds_of("50% 30% 20%")).outcomes
  [dust, mud] =
    outcomes.filter_map(outcome => outcome.after?.probabilities) else panic("both can happen")
  expect dust.list() == numbers("1 0 0")
  expect well().leeway_line("wet", dust) == "leave, while wet is between 0.0% and 58.3%"
  expect well().leeway_line("dry", mud) == "drill, while dry is between 0.0% and 61.1%"

  expect well().leeway_line("dry", dust) fails :needs_proportions
  message = refusal_of(() => well().leeway_line("dry", dust))
  expect message is some(text) and text.contains("a certain condition can't shift")
}

test "the decision's line refuses what its leeway does, and other places" {
  odds = odds_of("10% 90%")
  expect picnic()
    .decision_leeway_line([forecast(), forecast()], "rain", odds) fails :repeated_inspection(
      "forecast"
    )
  expect picnic().decision_leeway_line([], "rain", odds_of("1")) fails OddsMismatch {
    conditions: 2,
    odds: 1,
  }

  expect picnic().decision_leeway_line([], "snow", odds) fails :unknown_condition("snow")
  expect well().decision_leeway_line([survey()], "dry", odds_of("1 0 0")) fails :needs_proportions

  places = each(-1, 13)
  expect picnic().decision_leeway_line([], "rain", odds, places) fails InvalidPlaces { places }
}

fn line_refusal(inspections: [Inspection], condition: Str, odds: Probabilities) -> Text? {
  refusal_of(() => picnic().decision_leeway_line(inspections, condition, odds, 13))
}

test "when several things are wrong, the decision's line reports them in order" {
  (once, thirds) = ([forecast()], odds_of("1/3 1/3 1/3"))
  expect line_refusal([forecast(), forecast()], "snow", thirds)
    == `two inspections are named "forecast"`
  expect line_refusal(once, "snow", thirds) == `the table has no condition named "snow"`
  expect line_refusal(once, "rain", thirds) == "the table has 2 conditions, but the odds are for 3"
  expect line_refusal(once, "rain", odds_of("1/2 1/2"))
    == "a line can have from 0 to 12 decimal places, not 13"
}
