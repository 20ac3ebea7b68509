// A factory decides what to do with a batch that may be flawed or broken.

import payoff { Action, Bounds, Criterion, Flip, Fraction, Probabilities, Ranges, Table }

fn main() {
  batch = Table(
    ["sound", "flawed", "broken"],
    [
      Action("ship", Fraction.parse_all(["100", "-50", "-900"])),
      Action("inspect", Fraction.parse_all(["70", "30", "-60"])),
      Action("scrap", Fraction.parse_all(["-20", "-20", "-20"])),
      Action("store", Fraction.parse_all(["40", "-10", "-70"])),
    ],
  )

  Console.print(
    "Worth considering: {either(batch.without_dominated().actions.map(action => action.name))}"
  )

  Console.print("\nWith no probabilities")
  print_choice(batch, "worst case", :worst_case)
  print_choice(batch, "least regret", :least_regret)

  Console.print("\nWith ranges")
  ranges = Ranges([between("80%", "95%"), between("4%", "15%"), between("0", "5%")])
  print_choice(batch, "worst expected value", :worst_expected_value(ranges))
  print_choice(batch, "least expected regret", :least_expected_regret(ranges))

  Console.print("\nWith probabilities")
  odds = Probabilities(Fraction.parse_all(["90%", "9%", "1%"]))
  print_choice(batch, "expected value", :expected_value(odds))
  if batch.leeway("broken", odds).up is some(flip) {
    Console.print("  that holds until the chance of a broken batch reaches {flip.probability}")
  }

  Console.print("\nAs the chance of a broken batch rises from 0 to 1")
  for flip in batch.flips("broken", odds) { print_flip(flip) }
}

fn between(low: Str, high: Str) -> Bounds { Bounds(Fraction.parse(low), Fraction.parse(high)) }

fn either(names: [Text]) -> Text { names.join(" or ") }

fn print_choice(batch: Table, title: Str, criterion: Criterion) {
  choice = batch.choose(criterion)
  Console.print("  {title}: {either(choice.actions)}, with a score of {choice.score.to_fixed(2)}")
}

fn print_flip(flip: Flip) {
  point = "{flip.probability} (about {flip.probability.to_fixed(3)})"
  Console.print("  at {point}, {either(flip.below)} gives way to {either(flip.above)}")
}
