import ./examples { batches }
import ./helpers { number, odds_of }
import ./model
import ./samples { Draw }

fn limits(given: Str) -> Text {
  leeway = batches().leeway("c0", odds_of(given))
  down = leeway.down.map(flip => "{flip.probability}") else "none"
  up = leeway.up.map(flip => "{flip.probability}") else "none"
  "{leeway.choice.actions.join("+")} at {leeway.probability}, from {down} to {up}"
}

expect limits("0.1 0.9") == "inspect at 1/10, from 1/22 to 1/2"
expect limits("0 1") == "ship at 0, from none to 1/22"
expect limits("1 0") == "scrap at 1, from 1/2 to none"
expect limits("1/2 1/2") == "inspect+scrap at 1/2, from 1/2 to 1/2"
expect limits("1/3 1/3 1/3") fails OddsMismatch { conditions: 2, odds: 3 }

test "the choice holds all through its leeway, and no further" (draw: Draw) {
  sample = draw.sample()
  (table, given) = (sample.table, sample.probabilities)
  for column, condition in table.conditions {
    if not model.can_shift(given, column) { continue }

    leeway = table.leeway(condition, Probabilities(given))
    expect leeway.probability == given[column]
    expect leeway.choice == model.best(table.actions, given)

    for point in model.crossings(table.actions, given, column) {
      is_inside = (leeway.down is none or leeway.down?.probability.compare(point) == -1)
        and (leeway.up is none or leeway.up?.probability.compare(point) == 1)
      best = model.best(table.actions, model.shifted(given, column, point))
      if is_inside { expect best.actions == leeway.choice.actions }
    }

    if leeway.down is some(flip) { expect flip.below != leeway.choice.actions }
    if leeway.up is some(flip) { expect flip.above != leeway.choice.actions }
  }
}
