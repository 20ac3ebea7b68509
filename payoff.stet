// Picks an action from a table of payoffs under uncertain conditions, in exact fractions.
//
// This is the only module that callers import. This file has the table, and the module's parts,
// listed below, have the calls on it. They rest on these modules, each of which uses only those
// after it:
// - odds: probabilities, their ranges (ranges.stet, worst_odds.stet), and the shift of one
//   condition's probability (shift.stet), which makes each expected payoff a ramp.
// - envelope: where the highest ramp changes (with stretches.stet), which gives the choice's flips.
//   The decision's come from adding curves (curves.stet) and comparing them (changes.stet).
// - percentages: the rounding for a leeway's line.
// - at_point: what lists of flips, and of the envelope's points, have in common.
// - fraction: exact numbers, read from text (notation.stet) and put over one denominator
//   (scaling.stet).
// - sums and divisors: arithmetic on whole numbers of any size.
//
// The longer lemmas about x.stet are in proofs/x.stet.

pub module

// These cover every module here, and the libraries that they call.
must not panic
must terminate
must be proved

import big { Integer }
import ./at_point { AtPoint, are_rising, points_of }
import ./envelope { Ramp, RunningSum, Standing, Top }
import ./fraction
import ./odds { Shift }
import ./percentages { percentage }
import ./sums

// The choice is of an action. Its flips are where it changes, and its leeway is between two flips.
part choosing, dominance, flips, leeway, proofs/flips

// An inspection, and what it's worth.
part inspection, appraisal, proofs/appraisal

// The decision is whether to buy an inspection. It has flips and a leeway, as the choice does.
part decision, decision_flips, decision_leeway, proofs/decision_flips

// What the choice and the decision share.
part table_shift, nearest_flips, leeway_line

pub type Fraction = fraction.Fraction
pub type NumberError = fraction.NumberError
pub type Probabilities = odds.Probabilities
pub type Bounds = odds.Bounds
pub type Ranges = odds.Ranges
pub type OddsError = odds.OddsError

// An action has a payoff for each condition. Higher is better, so a cost is negative.
pub data Action { name: Text, payoffs: List<Fraction> }

pub fn Action.new(name: Str, take payoffs: List<Fraction>) -> Action {
  claim result.name == name and result.payoffs == old payoffs

  Action { name, payoffs }
}

pub type TableError =
  | no_conditions
  | no_actions
  | repeated_condition(Text)
  | repeated_action(Text)
  | wrong_payoff_count(Text)

pub TableError is Shown {
  fn text(self) -> Text {
    match self {
      :no_conditions => "the table has no conditions"
      :no_actions => "the table has no actions"
      :repeated_condition(name) => "two conditions are named \"{name}\""
      :repeated_action(name) => "two actions are named \"{name}\""
      :wrong_payoff_count(name) => "\"{name}\" doesn't have one payoff for each condition"
    }
  }
}

pub type Table {
  pub readonly conditions: List<Text>,
  pub readonly actions: List<Action>,
  // Each action's payoffs again, as numerators over one denominator, so that actions are compared
  // in whole numbers and only answers have to be reduced.
  rows: List<List<Integer>>,
  denominator: Integer,
  // The highest payoff under each condition, and each payoff minus that. A gap is minus a regret,
  // so that higher is better in every row that a criterion reads.
  best_row: List<Integer>,
  gaps: List<List<Integer>>,
}
  claim @conditions.size > 0 and @actions.size > 0 and @denominator.value() > 0
  claim @rows.size == @actions.size
  claim every row in @rows { row.size == @conditions.size }
  claim every i, action in @actions { is_scaled(action.payoffs, @rows[i], @denominator) }
  claim are_distinct(@conditions) and are_distinct(@actions.map(action => action.name))
  claim @best_row.size == @conditions.size
  claim every j, best in @best_row { is_best_in_column(@rows, j, best.value()) }
  claim @gaps.size == @rows.size
  claim every i, row in @rows { sums.is_difference(@gaps[i], row, @best_row) }

// Fails unless there's at least one condition and one action, no two of either share a name, and
// each action has a payoff for each condition.
pub fn Table.new(take conditions: List<Text>, take actions: List<Action>) -> Table
    fails TableError {
  claim if succeeds {
    result.conditions == old conditions and result.actions == old actions
  }

  claim succeeds == is_well_formed(old conditions, old actions)

  check_shape(conditions, actions)
  build(conditions, actions)
}

fn build(take conditions: List<Text>, take actions: List<Action>) -> Table {
  proved require is_well_formed(conditions, actions)
  claim result.conditions == old conditions and result.actions == old actions

  denominator = fraction.common_denominator_of_rows(actions.map(action => action.payoffs[..]))
  rows = actions.map(action => fraction.numerators_over(action.payoffs, denominator))
  best_row = List.filled_by(conditions.size, j => best_in_column(rows, j))
  gaps = rows.map(row => sums.subtract(row, best_row))
  Table { conditions, actions, rows, denominator, best_row, gaps }
}

// Returns how far each action's payoff falls short of the best under each condition, with a row for
// each action.
pub fn Table.regrets(self) -> List<List<Fraction>> {
  claim result.size == @actions.size and every row in result { row.size == @conditions.size }
  claim every i, row in result {
    every j, regret in row {
      regret.is_ratio(@best_row[j].value() - @rows[i][j].value(), @denominator.value())
    }
  }

  @gaps.map(row => row.map(gap => fraction.reduce(gap.neg(), @denominator)))
}

fn best_in_column(rows: [List<Integer>], column: Size) -> Integer {
  proved require rows.size > 0 and every row in rows { column < row.size }
  claim is_best_in_column(rows, column, result.value())

  sums.highest(rows.map(row => row[column]))
}

fn check_shape(conditions: [Text], actions: [Action]) fails TableError {
  claim succeeds == is_well_formed(conditions, actions)

  if conditions.is_empty() { fail :no_conditions }
  if actions.is_empty() { fail :no_actions }
  if first_repeat(conditions) is some(name) { fail :repeated_condition(name) }
  if first_repeat(actions.map(action => action.name)) is some(name) { fail :repeated_action(name) }
  if actions.first_where(action => action.payoffs.size != conditions.size) is some(action) {
    fail :wrong_payoff_count(action.name)
  }
}

fn first_repeat(names: [Text]) -> Text? {
  claim (result is none) == are_distinct(names)

  var seen = Set<Text>()
  for at, name in names {
    invariant every earlier: Text { seen.has(earlier) == names[..at].has(earlier) }

    if seen.has(name) { return name }
    seen.add(name)
  }

  none
}

spec fn is_well_formed(conditions: [Text], actions: [Action]) -> Bool {
  conditions.size > 0
    and actions.size > 0
    and are_distinct(conditions)
    and are_distinct(actions.map(action => action.name))
    and every action in actions { action.payoffs.size == conditions.size }
}

spec fn are_distinct(names: [Text]) -> Bool {
  every i in 0..names.size {
    every j in 0..i { names[i] != names[j] }
  }
}

spec fn is_scaled(payoffs: [Fraction], row: [Integer], denominator: Integer) -> Bool {
  payoffs.size == row.size
    and every j, payoff in payoffs { payoff.is_ratio(row[j].value(), denominator.value()) }
}

spec fn is_best_in_column(rows: [List<Integer>], column: Int, best: Int) -> Bool {
  (every row in rows { 0 <= column < row.size and row[column].value() <= best })
    and any row in rows { 0 <= column < row.size and row[column].value() == best }
}
