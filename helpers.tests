// Short ways for tests to write their inputs.

import ./fraction { Fraction }
import ./odds { Probabilities }
import ./payoff { Action, Criterion, Table }

pub fn number(text: Str) -> Fraction { Fraction.parse(text) }

// Reads numbers that have spaces between them.
pub fn numbers(text: Str) -> List<Fraction> { Fraction.parse_all(text.words().list()) }

pub fn chances(text: Str) -> Probabilities { Probabilities(numbers(text)) }

// Makes a table from rows such as "wait: 1 2". Its conditions are c0, c1 and so on.
pub fn table_of(rows: [Str]) -> Table {
  actions = rows.map(row => {
    (name, payoffs) = row.cut(':')
    Action(name, numbers(payoffs else panic("a row has a colon")))
  })

  Table(List.filled_by(actions[0].payoffs.size, j => "c{j}"), actions)
}

// Generated numbers have few values, so that actions often tie or dominate.
pub type Small = Int where 0 <= it <= 3
pub type Cell = Int where -3 <= it <= 3
pub type Width = Int where 1 <= it <= 4

pub data Sample {
  width: Width,
  first: [Cell; 4],
  others: List<[Cell; 4]>,
  divisors: [Width; 4],
  weights: [Small; 4],
}

pub fn Sample.payoffs(self) -> Table {
  var actions = List<Action>()
  for i, cells in [@first].list() + @others.first_items(6) {
    actions.push(Action("a{i}", List.filled_by(@width, j => ratio(cells[j], @divisors[j]))))
  }

  Table(List.filled_by(@width, j => "c{j}"), actions)
}

pub fn Sample.probabilities(self) -> List<Fraction> {
  total = @weights[..@width].sum()
  @weights[..@width].map(weight => if total == 0 { ratio(1, @width) } else { ratio(weight, total) })
}

pub fn Sample.criteria(self) -> List<Criterion> {
  [:expected_value(Probabilities(@probabilities())), :worst_case, :least_regret]
}

pub fn ratio(numerator: Int, denominator: Int) -> Fraction {
  Fraction.of(numerator, denominator) else panic("the test divides by 0")
}
