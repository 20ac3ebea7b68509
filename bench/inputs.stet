// The numbers and tables that the benchmarks share.

import big { Integer }
import payoff { Action, Fraction, Table }

pub fn ratio(numerator: Int, denominator: Int) -> Fraction {
  Fraction.of(numerator, denominator) else panic("the benchmark divides by 0")
}

// Returns names such as c0, c1 and c2.
pub fn numbered(prefix: Str, count: Size) -> List<Text> {
  List.filled_by(count, k => "{prefix}{k}")
}

// `cents` gives an action's payoff under a condition, from their positions.
pub fn actions_of(count: Size, conditions: Size, cents: fn(Int, Int) -> Int) -> List<Action> {
  List.filled_by(
    count,
    i => Action("a{i}", List.filled_by(conditions, j => ratio(cents(i, j), 100))),
  )
}

pub fn table_of(actions: Size, conditions: Size, cents: fn(Int, Int) -> Int) -> Table {
  Table(numbered("c", conditions), actions_of(actions, conditions, cents))
}

// The payoffs of a table in which each action from 0 to `last` is the best somewhere, as the first
// condition's probability moves.
pub fn best_somewhere(action: Int, condition: Int, last: Int) -> Int {
  -(if condition == 0 { action } else { last - action }).pow(2)
}

// How likely each number of hits is among the trials, if each hits this percentage of the time.
pub fn binomial(trials: Size, percent: Int) -> List<Fraction> {
  var ways = Integer.from_int(100 - percent).pow(trials), shares = List<Fraction>()
  total = Integer.from_int(100).pow(trials)
  for hits in 0..=trials {
    shares.push(Fraction.of_big(ways, total) else panic("the benchmark divides by 0"))
    ways = ways.mul_int((trials - hits) * percent)
        .div_rounded(Integer.from_int((hits + 1) * (100 - percent)), :floor)
      else panic("the benchmark divides by 0")
  }

  shares
}
