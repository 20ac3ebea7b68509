// Times each call on tables of 1,000 actions by 1,000 conditions, with payoffs in cents, and checks
// the answers. The tables are shaped to give the calls as much work as they can.

import payoff { Action, Bounds, Criterion, Dominance, Fraction, Probabilities, Ranges, Table }
import random

const side = 1000

data Wrong { what: Text }

fn main() {
  var rng = random.new(1)
  drawn = List.filled_by(side * side, _ => rng.below(2_000_000) - 1_000_000)
  run("random", (i, j) => drawn[i * side + j], Counts { strict: side, weak: side, flips: 4 })

  // Only the last condition shows whether one action dominates another.
  run("last differs", (i, j) => if j == side - 1 { -i } else { i }, Counts {
    strict: side,
    weak: side,
    flips: 0,
  })

  run("last ties", (i, j) => if j == side - 1 { 0 } else { i }, Counts {
    strict: side,
    weak: 1,
    flips: 0,
  })

  run("all equal", (_, _) => 7, Counts { strict: side, weak: side, flips: 0 })

  // Every action is the best somewhere, and each is nearer to the first flip than the one before.
  run("curve", (i, j) => if j == 0 { -i * i } else { -(side - i) * (side - i) }, Counts {
    strict: side,
    weak: side,
    flips: side - 1,
  })

  // The same near the limit of an Int, so that the flips have to be reduced as large numbers.
  run(
    "steep curve",
    (i, j) => drawn[i * side + j] - (if j == 0 { i } else { side - i }).pow(2) * 9_000_000_000_000,
    Counts { strict: side, weak: side, flips: side - 1 },
  )

  Console.print("stock")
  shop = Table(
    List.filled_by(side, j => "c{j}"),
    List.filled_by(side, i => Action("a{i}", List.filled_by(side, j => ratio(profit(i, j), 100)))),
  )

  demand = Probabilities(binomial())
  time("flips", 2s, () => shop.flips("c0", demand).size == 703)
}

// A shop buys its stock at $4.99 each, and sells what's in demand at $12.50.
fn profit(stock: Int, demand: Int) -> Int { min(stock, demand) * 1250 - stock * 499 }

// The chance of each number of sales, if 999 customers each buy with a chance of 70%.
fn binomial() -> List<Fraction> {
  var chances: List<Fraction> = [Fraction.from_int(1)]
  for _ in 1..side { chances[0] = chances[0].mul(ratio(3, 10)) }
  for sales in 1..side {
    chances.push(chances[sales - 1].mul(ratio((side - sales) * 7, sales * 3)))
  }

  chances
}

// How many actions each kind of removal keeps, and how many flips the first condition has.
data Counts { strict: Size, weak: Size, flips: Size }

fn run(title: Str, cents: fn(Int, Int) -> Int, expected: Counts) {
  Console.print(title)
  actions =
    List.filled_by(side, i => Action("a{i}", List.filled_by(side, j => ratio(cents(i, j), 100))))

  start = Clock.monotonic()
  payoffs = Table(List.filled_by(side, j => "c{j}"), actions)
  building = Clock.monotonic() - start
  Console.print("  Table: {building.ms()} ms")

  // README.md promises a second. A machine that's slow to build the table gets longer.
  limit = max(1s, building * 10)
  odds = Probabilities(List.filled(side, ratio(1, side)))
  ranges = Ranges(List.filled(side, Bounds(ratio(0, 1), ratio(1, side - 1))))
  criteria: List<(Text, Criterion)> = [
    ("expected value", :expected_value(odds)),
    ("worst case", :worst_case),
    ("least regret", :least_regret),
    ("worst expected value", :worst_expected_value(ranges)),
    ("least expected regret", :least_expected_regret(ranges)),
  ]

  for (name, criterion) in criteria {
    time(name, limit, () => not payoffs.choose(criterion).actions.is_empty())
  }

  time("regrets", limit, () => payoffs.regrets().size == side)
  time("strict", limit, () => payoffs.without_dominated(:strict).actions.size == expected.strict)
  time("weak", limit, () => payoffs.without_dominated(:weak).actions.size == expected.weak)
  time("flips", limit, () => payoffs.flips("c0", odds).size == expected.flips)
  time("leeway", limit, () => payoffs.leeway("c0", odds).probability == ratio(1, side))
}

// A slow call is tried again, since the machine may only have been busy.
fn time<E>(name: Str, limit: Duration, is_right: fn() -> Bool fails E) {
  for _ in 0..3 {
    start = Clock.monotonic()
    if not is_right() { fail Wrong { what: "{name} gave the wrong answer" } }
    taken = Clock.monotonic() - start
    Console.print("  {name}: {taken.ms()} ms")
    if taken < limit { return }
  }

  fail Wrong { what: "{name} took over {limit}" }
}

fn ratio(numerator: Int, denominator: Int) -> Fraction {
  Fraction.of(numerator, denominator) else panic("the benchmark divides by 0")
}
