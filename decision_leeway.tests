import ./examples { forecast, picnic, radar, survey, well }
import ./helpers { odds_of }
import ./model
import ./samples { Draw }

fn limits(inspections: [Inspection], given: Str) -> Text {
  leeway = picnic().decision_leeway(inspections, "rain", odds_of(given))
  options = leeway.decision.options.map(option => "{option}").join(" or ")
  down = leeway.down.map(flip => "{flip.probability}") else "none"
  up = leeway.up.map(flip => "{flip.probability}") else "none"
  "{options} at {leeway.probability}, from {down} to {up}"
}

expect limits([forecast(), radar()], "10% 90%") == `buy "forecast" at 1/10, from 5/83 to 3/17`
expect limits([forecast(), radar()], "0 1") == "act now at 0, from none to 5/83"
expect limits([forecast(), radar()], "1 0") == "act now at 1, from 11/15 to none"
expect limits([forecast("0")], "0 1") == `act now or buy "forecast" at 0, from none to 3/83`
expect limits([], "3/13 10/13") == "act now at 3/13, from none to none"

expect limits([forecast("5.3"), radar("10")], "10% 90%")
  == `act now or buy "forecast" or buy "radar" at 1/10, from 1/10 to 1/10`

expect limits([forecast(), forecast()], "10% 90%") fails :repeated_inspection("forecast")
expect limits([], "1/3 1/3 1/3") fails OddsMismatch { conditions: 2, odds: 3 }
expect well().decision_leeway([survey()], "dry", odds_of("1 0 0")) fails :needs_proportions

test "the decision holds up to the nearest flips" (draw: Draw) {
  sample = draw.sample()
  (table, given) = (sample.table, sample.probabilities)
  inspections = sample.inspections(draw.seed)
  for column, condition in table.conditions {
    if not model.can_shift(given, column) { continue }

    leeway = table.decision_leeway(inspections, condition, Probabilities(given))
    flips = table.decision_flips(inspections, condition, Probabilities(given))
    expect leeway.probability == given[column]
    expect leeway.decision == table.decide(inspections, Probabilities(given))

    lower = flips.count(flip => flip.probability.compare(given[column]) < 0)
    expect leeway.up == flips.get(lower)
    if leeway.up?.probability == given[column] {
      expect leeway.down == leeway.up and leeway.up?.tied == leeway.decision.options
    } else {
      expect leeway.down == flips.get(lower - 1)
      if leeway.down is some(flip) { expect flip.above == leeway.decision.options }
      if leeway.up is some(flip) { expect flip.below == leeway.decision.options }
    }
  }
}
