// Short ways for tests to write their inputs, and to read a refusal.

import big { Integer }
import ./envelope { Ramp }
import ./fraction { Fraction }
import ./odds { Bounds, Probabilities, Ranges }
import ./payoff { Action, Inspection, Table }

pub fn number(text: Str) -> Fraction { Fraction.parse(text) }

// Reads numbers that have spaces between them.
pub fn numbers(text: Str) -> List<Fraction> { Fraction.parse_all(text.words().list()) }

pub fn odds_of(text: Str) -> Probabilities { Probabilities(numbers(text)) }

// Reads ranges such as "0.1..0.4 0.6..0.9".
pub fn ranges_of(text: Str) -> Ranges {
  Ranges(text.words().map(range => {
    (low, high) = range.cut_text("..")
    Bounds(number(low), number(high else low))
  }))
}

// Makes a table from rows such as "wait: 1 2". Its conditions are c0, c1 and so on.
pub fn table_of(rows: [Str]) -> Table {
  actions = rows.map(row => {
    (name, payoffs) = row.cut(':')
    Action(name, numbers(payoffs else panic("a row has a colon")))
  })

  Table(List.filled_by(actions[0].payoffs.size, j => "c{j}"), actions)
}

pub fn ratio(numerator: Int, denominator: Int) -> Fraction {
  Fraction.of(numerator, denominator) else panic("the test divides by 0")
}

// Makes an inspection from results such as "wet fine", and a row such as "80% 20%" for each
// condition.
pub fn inspection_of(name: Str, cost: Str, results: Str, rows: [Str]) -> Inspection {
  Inspection(name, number(cost), results.words().map(word => "{word}"), rows.map(numbers))
}

// Makes ramps from their starts and slopes.
pub fn ramps_of(pairs: [(Int, Int)]) -> List<Ramp> {
  pairs.map(((start, slope)) => Ramp {
    start: Integer.from_int(start),
    slope: Integer.from_int(slope),
  })
}

// Returns the message with which the call is refused, if it is.
pub fn refusal_of<T, E: Shown>(call: fn() -> T fails E) -> Text? {
  _ = call() catch problem { return "{problem}" }
  none
}
