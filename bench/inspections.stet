// Times the calls about inspections on 50 actions by 50 conditions, in cents and whole percentages,
// with 10 inspections of 10 results each.

import payoff { Fraction, Inspection, Probabilities, Table }
import random { Rng }
import ./inputs { best_somewhere, numbered, ratio, table_of }
import ./timing { time }

const side = 50
const inspection_count = 10
const result_count = 10

// How many flips the first condition has, if the inspections are drawn, free, or free and alike.
data FlipCounts { drawn: Size, free: Size, alike: Size }

pub fn run_all() {
  var rng = random.new(3)
  drawn = List.filled_by(side * side, _ => rng.below(2_000_000) - 1_000_000)
  run("inspect random", (i, j) => drawn[i * side + j], FlipCounts { drawn: 4, free: 4, alike: 1 })
  run("inspect all equal", (_, _) => 7, FlipCounts { drawn: 0, free: 0, alike: 0 })

  // After each result, every action is the best somewhere.
  run("inspect curve", (i, j) => best_somewhere(i, j, side) * 100, FlipCounts {
    drawn: 11,
    free: 2,
    alike: 8,
  })

  run(
    "inspect steep curve",
    (i, j) => drawn[i * side + j] + best_somewhere(i, j, side) * 3_000_000_000_000_000,
    FlipCounts { drawn: 2, free: 2, alike: 8 },
  )
}

fn run(title: Str, cents: fn(Int, Int) -> Int, expected: FlipCounts) {
  Console.print(title)
  table = table_of(side, side, cents)

  var rng = random.new(4)
  odds = Probabilities(percentages(edit rng, side))
  chances = List.filled_by(
    inspection_count,
    _ => List.filled_by(side, _ => percentages(edit rng, result_count)),
  )

  time("ceiling", 1s, () => not table.ceiling(odds).numerator.negative)
  run_offer("drawn", table, odds, offer(k => chances[k], k => 37 * k + 1), expected.drawn)
  run_offer("free", table, odds, offer(k => chances[k], _ => 0), expected.free)
  run_offer("alike", table, odds, offer(_ => chances[0], _ => 0), expected.alike)
}

fn run_offer(
  title: Str,
  table: Table,
  odds: Probabilities,
  inspections: [Inspection],
  flips: Size,
) {
  time(
    "appraise, {title}",
    1s,
    () => inspections.all(
      inspection => table.appraise(inspection, odds).outcomes.size == result_count
    ),
  )

  time("decide, {title}", 1s, () => not table.decide(inspections, odds).options.is_empty())
  time("flips, {title}", 1s, () => table.decision_flips(inspections, "c0", odds).size == flips)
  time(
    "leeway, {title}",
    1s,
    () => table.decision_leeway(inspections, "c0", odds).probability == odds.list()[0],
  )

  time(
    "line, {title}",
    1s,
    () => table.decision_leeway_line(inspections, "c0", odds, 12).ends_with("%"),
  )
}

fn offer(chances: fn(Int) -> List<List<Fraction>>, cents: fn(Int) -> Int) -> List<Inspection> {
  results = numbered("r", result_count)
  List.filled_by(
    inspection_count,
    k => Inspection("i{k}", ratio(cents(k), 100), results, chances(k)),
  )
}

// Gives each share 1%, and deals out the rest at random.
fn percentages(edit rng: Rng, count: Size) -> List<Fraction> {
  var shares = List.filled(count, 1)
  for _ in count..100 { shares[rng.below(count)] += 1 }

  shares.map(share => ratio(share, 100))
}
