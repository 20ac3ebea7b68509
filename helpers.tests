// Short ways for tests to write their inputs.

import ./fraction { Fraction }
import ./odds { Bounds, Probabilities, Ranges }
import ./payoff { Action, Criterion, Table }

pub fn number(text: Str) -> Fraction { Fraction.parse(text) }

// Reads numbers that have spaces between them.
pub fn numbers(text: Str) -> List<Fraction> { Fraction.parse_all(text.words().list()) }

pub fn chances(text: Str) -> Probabilities { Probabilities(numbers(text)) }

// Reads ranges such as "0.1..0.4 0.6..0.9".
pub fn ranges_of(text: Str) -> Ranges {
  Ranges(text.words().map(range => {
    (low, high) = range.cut_text("..")
    Bounds(number(low), number(high else low))
  }))
}

// Makes a table from rows such as "wait: 1 2". Its conditions are c0, c1 and so on.
pub fn table_of(rows: [Str]) -> Table {
  actions = rows.map(row => {
    (name, payoffs) = row.cut(':')
    Action(name, numbers(payoffs else panic("a row has a colon")))
  })

  Table(List.filled_by(actions[0].payoffs.size, j => "c{j}"), actions)
}

// Generated numbers have few values, so that actions often tie or dominate.
pub type Small = Int where 0 <= it <= 3
pub type Cell = Int where -3 <= it <= 3
pub type Width = Int where 1 <= it <= 4

pub data Sample {
  width: Width,
  first: [Cell; 4],
  others: List<[Cell; 4]>,
  divisors: [Width; 4],
  weights: [Small; 4],
  slack: [(Small, Small); 4],
}

pub fn Sample.payoffs(self) -> Table {
  var actions = List<Action>()
  for i, cells in [@first].list() + @others.first_items(6) {
    actions.push(Action("a{i}", List.filled_by(@width, j => ratio(cells[j], @divisors[j]))))
  }

  Table(List.filled_by(@width, j => "c{j}"), actions)
}

pub fn Sample.probabilities(self) -> List<Fraction> {
  total = @weights[..@width].sum()
  @weights[..@width].map(weight => if total == 0 { ratio(1, @width) } else { ratio(weight, total) })
}

// Each range reaches some thirds of the way from the sample's probability to 0 and to 1.
pub fn Sample.bounds(self) -> List<Bounds> {
  var bounds = List<Bounds>()
  for j, middle in @probabilities() {
    (down, up) = @slack[j]
    low = middle.sub(middle.mul(ratio(down, 3)))
    bounds.push(Bounds(low, middle.add(number("1").sub(middle).mul(ratio(up, 3)))))
  }

  bounds
}

pub fn Sample.criteria(self) -> List<Criterion> {
  ranges = Ranges(@bounds())
  [
    :expected_value(Probabilities(@probabilities())),
    :worst_case,
    :least_regret,
    :worst_expected_value(ranges),
    :least_expected_regret(ranges),
  ]
}

pub fn ratio(numerator: Int, denominator: Int) -> Fraction {
  Fraction.of(numerator, denominator) else panic("the test divides by 0")
}
