// Times each call on tables of 1,000 actions by 1,000 conditions, with payoffs in cents and odds of
// up to 1,000 digits, and times flips among 100,000 actions. The tables are shaped to give the
// calls as much work as they can.

import big { Nat }
import payoff { Bounds, Criterion, Fraction, Probabilities, Ranges, Table }
import random
import ./inputs { actions_of, best_somewhere, binomial, numbered, ratio }
import ./timing { time }

const side = 1000
const tall = 100_000

pub fn run_all() {
  var rng = random.new(1)
  drawn = List.filled_by(side * side, _ => rng.below(2_000_000) - 1_000_000)
  all_odds: List<Odds> = [
    Odds { title: "even", probabilities: List.filled(side, ratio(1, side)) },
    // The number of sales, if 999 customers each buy with a probability of 70%.
    Odds { title: "binomial", probabilities: binomial(side - 1, 70) },
    Odds { title: "drawn", probabilities: long_probabilities(edit rng) },
  ]

  run("random", (i, j) => drawn[i * side + j], all_odds, Counts {
    strict: side,
    weak: side,
    flips: [4, 4, 5],
  })

  // Only the last condition shows whether one action dominates another.
  run("last differs", (i, j) => if j == side - 1 { -i } else { i }, all_odds, Counts {
    strict: side,
    weak: side,
    flips: [0, 0, 0],
  })

  run("last ties", (i, j) => if j == side - 1 { 0 } else { i }, all_odds, Counts {
    strict: side,
    weak: 1,
    flips: [0, 0, 0],
  })

  run("all equal", (_, _) => 7, all_odds, Counts { strict: side, weak: side, flips: [0, 0, 0] })

  // Every action is the best somewhere, and each is nearer to the first flip than the one before.
  always_flips = Counts { strict: side, weak: side, flips: [side - 1; 3] }
  run("curve", (i, j) => best_somewhere(i, j, side), all_odds, always_flips)

  // The same near the limit of an Int, so that the flips have to be reduced as large numbers.
  run(
    "steep curve",
    (i, j) => drawn[i * side + j] + best_somewhere(i, j, side) * 9_000_000_000_000,
    all_odds,
    always_flips,
  )

  run("stock", profit, all_odds, Counts { strict: side, weak: side, flips: [601, 703, 598] })

  run_tall("tall curve", (i, j) => best_somewhere(i, j, tall), tall - 1)
  run_tall("tall twins", (i, j) => best_somewhere(i / 2, j, tall), tall / 2 - 1)
  run_tall("all tie at one point", (i, j) => if j == 0 { i } else { -i }, 1)
}

data Odds { title: Text, probabilities: List<Fraction> }

// How many actions each kind of removal keeps, and how many flips the first condition has under
// each of the odds.
data Counts { strict: Size, weak: Size, flips: [Size; 3] }

fn run(title: Str, cents: fn(Int, Int) -> Int, all_odds: [Odds], expected: Counts) {
  Console.print(title)
  actions = actions_of(side, side, cents)

  start = Clock.monotonic()
  table = Table(numbered("c", side), actions)
  building = Clock.monotonic() - start
  Console.print("  Table: {building.ms()} ms")

  // README.md promises a second. A machine that's slow to build the table gets longer.
  limit = max(1s, building * 10)
  time("worst case", limit, () => not table.choose(:worst_case).actions.is_empty())
  time("least regret", limit, () => not table.choose(:least_regret).actions.is_empty())
  time("regrets", limit, () => table.regrets().size == side)
  time("strict", limit, () => table.without_dominated(:strict).actions.size == expected.strict)
  time("weak", limit, () => table.without_dominated(:weak).actions.size == expected.weak)
  for at, odds in all_odds { run_with_odds(table, odds, limit, expected.flips[at]) }
}

fn run_with_odds(table: Table, odds: Odds, limit: Duration, flips: Size) {
  exact = Probabilities(odds.probabilities)

  // There's little to spare in these, so the worst odds within them involve nearly every condition.
  ranges =
    Ranges(odds.probabilities.map(each => Bounds(ratio(0, 1), each.mul(ratio(side, side - 1)))))

  criteria: List<(Text, Criterion)> = [
    ("expected value", :expected_value(exact)),
    ("worst expected value", :worst_expected_value(ranges)),
    ("least expected regret", :least_expected_regret(ranges)),
  ]

  for (name, criterion) in criteria {
    time("{name}, {odds.title}", limit, () => not table.choose(criterion).actions.is_empty())
  }

  time("flips, {odds.title}", limit, () => table.flips("c0", exact).size == flips)
  time(
    "leeway, {odds.title}",
    limit,
    () => table.leeway("c0", exact).probability == odds.probabilities[0],
  )

  time("line, {odds.title}", limit, () => table.leeway_line("c0", exact, 12).ends_with("%"))
}

// The table has two conditions, and its actions come in rising, falling and shuffled order.
fn run_tall(title: Str, cents: fn(Int, Int) -> Int, flips: Size) {
  Console.print(title)
  rising = actions_of(tall, 2, cents)
  var shuffled = copy rising, rng = random.new(2)
  rng.shuffle(edit shuffled)
  odds = Probabilities([ratio(1, 3), ratio(2, 3)])
  for actions in [rising, rising.reversed(), shuffled] {
    table = Table(["c0", "c1"], actions)

    // Work that grew with the square of the actions would take minutes.
    time("flips", 5s, () => table.flips("c0").size == flips)
    time("leeway", 5s, () => table.leeway("c0", odds).probability == ratio(1, 3))
    time("line", 5s, () => table.leeway_line("c0", odds, 12).ends_with("%"))
  }
}

// A shop buys its stock at $4.99 each, and sells what's in demand at $12.50.
fn profit(stock: Int, demand: Int) -> Int { min(stock, demand) * 1250 - stock * 499 }

// Random shares of a whole that has nearly 1,000 digits.
fn long_probabilities(edit rng: random.Rng) -> List<Fraction> {
  shares = List.filled_by(
    side,
    _ => Nat.from_bytes(List.filled_by(414, _ => u8(rng.below(256)))).to_integer(),
  )

  var whole = big.Integer.from_int(0)
  for share in shares { whole = whole.add(share) }

  shares.map(share => Fraction.of_big(share, whole) else panic("the benchmark divides by 0"))
}
