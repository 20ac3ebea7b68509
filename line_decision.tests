// What the decision's line says.

import ./examples { forecast, picnic, radar, survey, well }
import ./helpers { number, numbers, odds_of }
import ./payoff { Inspection }

fn decision_line(inspections: [Inspection], odds: Str) -> Text {
  picnic().decision_leeway_line(inspections, "rain", odds_of(odds))
}

expect picnic().decision_leeway_line([forecast(), radar()], "rain", odds_of("50% 50%"), 2)
  == `buy "radar", while rain is between 17.65% and 73.33%`

expect decision_line([], "50% 50%") == "act now, while rain is between 0.0% and 100.0%"

expect decision_line([forecast("0")], "2% 98%")
  == `act now or buy "forecast", while rain is between 0.0% and 3.6%`

expect decision_line([forecast("5.3"), radar("10")], "10% 90%")
  == `act now or buy "forecast" or buy "radar", while rain is at 10.0%`

expect well().decision_leeway_line([survey()], "dry", odds_of("50% 30% 20%"))
  == `buy "survey", while dry is between 45.8% and 69.6%`

test "a free radar ties with acting now only at 0 and 1" {
  expect decision_line([radar("0")], "0 1") == `act now or buy "radar", while rain is at 0.0%`
  expect decision_line([radar("0")], "1 0") == `act now or buy "radar", while rain is at 100.0%`
  expect decision_line([radar("0")], "1/2 1/2")
    == `buy "radar", while rain is between 0.0% and 100.0%`
}

test "a second survey can be weighed after the first" {
  first = well().appraise(survey(), odds_of("50% 30% 20%")).outcomes[0]
  odds = first.after?.probabilities else panic("the result can happen")
  expect first.name == "none" and odds.list() == numbers("30/41 9/41 2/41")
  expect well().decision_leeway_line([survey()], "dry", odds)
    == "act now, while dry is between 57.5% and 100.0%"
  expect well().decision_leeway([survey()], "dry", odds).down?.probability == number("565/983")
  expect well().decision_leeway_line([survey()], "soaking", odds)
    == "act now, while soaking is between 0.0% and 11.6%"
  expect well().decision_leeway([survey()], "soaking", odds).up?.probability == number("31/265")
}
