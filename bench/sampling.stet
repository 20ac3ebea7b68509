// Times the decision's flips, leeway and line for inspections with thousands of results.

import payoff { Action, Fraction, Inspection, Probabilities, Table }
import random { Rng }
import ./inputs { best_somewhere, binomial, numbered, ratio, table_of }
import ./timing { time }

// About how many times the best plan changes for a drawn inspection, as the probability moves.
const bends = 20_000

pub fn run_all() {
  run_lot(1000, "between 1.9% and 84.7%")
  run_lot(2000, "between 1.3% and 92.2%")

  var rng = random.new(5)
  for (actions, conditions) in [(2, 2), (3, 4), (10, 3)] {
    run_drawn(edit rng, actions, conditions)
  }
}

// A good lot has 1% of its items defective, and a bad one 2%. The sample counts the defects.
fn run_lot(items: Size, range: Str) {
  Console.print("sample of {items}")
  lot = Table(
    ["good", "bad"],
    [
      Action("accept", Fraction.parse_all(["1000", "-5000"])),
      Action("reject", Fraction.parse_all(["0", "0"])),
    ],
  )

  odds = Probabilities([ratio(9, 10), ratio(1, 10)])
  offer = [inspection("sample", ratio(50, 1), [binomial(items, 1), binomial(items, 2)])]
  time("flips", 10s, () => lot.decision_flips(offer, "bad", odds).size == 2)
  time("leeway", 10s, () => lot.decision_leeway(offer, "bad", odds).up?.above == [:act_now])
  time(
    "line",
    10s,
    () => lot.decision_leeway_line(offer, "bad", odds) == "buy \"sample\", while bad is {range}",
  )
}

// Every action is the best somewhere after each result, and hardly any two results change the
// action at the same probability. The results come in rising, falling and shuffled order.
fn run_drawn(edit rng: Rng, actions: Size, conditions: Size) {
  results = bends / (actions - 1)
  Console.print("{results} drawn results, on {actions} by {conditions}")
  table = table_of(actions, conditions, (i, j) => best_somewhere(i, j, actions - 1) * 100)
  odds = Probabilities(List.filled(conditions, ratio(1, conditions)))
  shuffled = List.filled_by(results, _ => List.filled_by(conditions, _ => 1 + rng.below(1_000_000)))
  rising = shuffled.sorted_by(counts => F64(counts[0]) / F64(counts.sum()))
  for counts in [rising, rising.reversed(), shuffled] {
    chances = List.filled_by(conditions, j => shares(counts.map(each => each[j])))
    offer = [inspection("look", ratio(1, 100), chances)]

    // Work that grew with the square of the results would take minutes.
    time("flips", 5s, () => has_true_flips(table, offer, odds))
  }
}

// Whether there are flips, and `decide` gives the tied options and their payoff at each.
fn has_true_flips(table: Table, offer: [Inspection], odds: Probabilities) -> Bool {
  flips = table.decision_flips(offer, "c0", odds)
  not flips.is_empty() and flips.all(flip => {
    decision = table.decide(offer, flip.probabilities)
    decision.options == flip.tied and decision.payoff == flip.payoff
  })
}

fn shares(counts: [Int]) -> List<Fraction> {
  total = counts.sum()
  counts.map(count => ratio(count, total))
}

fn inspection(name: Str, cost: Fraction, chances: [List<Fraction>]) -> Inspection {
  Inspection(name, cost, numbered("r", chances[0].size), chances)
}
