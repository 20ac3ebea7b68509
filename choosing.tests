import ./helpers { number, numbers, odds_of, ranges_of, table_of }
import ./model
import ./samples { Draw }

fn picks(actions: [Str], score: Str) -> Choice {
  Choice { actions: actions.map(name => "{name}"), score: number(score) }
}

fn investments() -> Table {
  table_of(["stocks: 70 30 -13", "bonds: 40 45 5", "fund: 53 45 -5"])
}

test "expected value weighs each payoff by its probability" {
  criterion: Criterion = :expected_value(odds_of("0.2 0.5 0.3"))
  expect investments().scores(criterion) == numbers("25.1 32 31.6")
  expect investments().choose(criterion) == picks(["bonds"], "32")
}

test "worst case picks the highest worst payoff" {
  expect investments().scores(:worst_case) == numbers("-13 5 -5")
  expect investments().choose(:worst_case) == picks(["bonds"], "5")
}

test "least regret picks the smallest largest shortfall" {
  expect investments().regrets() == ["0 15 18", "30 0 0", "17 0 10"].map(numbers)
  expect investments().scores(:least_regret) == numbers("18 30 17")
  expect investments().choose(:least_regret) == picks(["fund"], "17")
}

test "with ranges, each action gets the probabilities that are worst for it" {
  ranges = ranges_of("0.3..0.7 0.2..0.5 0.1..0.2")

  // Stocks and the fund do worst at 0.3, 0.5 and 0.2, and bonds at 0.6, 0.2 and 0.2.
  expect investments().scores(:worst_expected_value(ranges)) == numbers("33.4 34 37.4")
  expect investments().choose(:worst_expected_value(ranges)) == picks(["fund"], "37.4")
  expect investments().scores(:least_expected_regret(ranges)) == numbers("11.1 21 12.9")
  expect investments().choose(:least_expected_regret(ranges)) == picks(["stocks"], "11.1")
}

test "ranges that allow anything are the same as no odds" {
  (table, anything) = (investments(), ranges_of("0..1 0..1 0..1"))
  expect table.scores(:worst_expected_value(anything)) == table.scores(:worst_case)
  expect table.scores(:least_expected_regret(anything)) == table.scores(:least_regret)
}

test "ranges that allow one set of probabilities pick as expected value does" {
  pinned = ranges_of(each("0.2 0.5 0.3", "0.2..1 0.5..1 0.3..1", "0..0.2 0..0.5 0..0.3"))
  expect investments().choose(:worst_expected_value(pinned)) == picks(["bonds"], "32")
  expect investments().choose(:least_expected_regret(pinned)) == picks(["bonds"], "6")
}

test "a lone action is picked, and has no regret" {
  expect table_of(["only: -4"]).choose(:least_regret) == picks(["only"], "0")
}

test "actions that floats would tell apart tie" {
  table = table_of(["split: 0.1 0.2", "less: 0 0.29", "whole: 0.3 0"])
  expect table.choose(:expected_value(odds_of("1/2 1/2"))) == picks(["split", "whole"], "0.15")
}

test "actions that floats would tie are told apart" {
  table = table_of(["plain: 1e30 0", "bonus: 1e30 1e-30"])
  expect table.choose(:expected_value(odds_of("1/3 2/3"))).actions == ["bonus"]
}

test "odds for another number of conditions are refused" {
  ranges = ranges_of("0..1 0..1")
  criterion: Criterion = each(
    :expected_value(odds_of("1/2 1/2")),
    :worst_expected_value(ranges),
    :least_expected_regret(ranges),
  )
  expect investments().choose(criterion) fails OddsMismatch { conditions: 3, odds: 2 }
  expect investments().scores(criterion) fails OddsMismatch { conditions: 3, odds: 2 }
}

expect "{OddsMismatch { conditions: 1, odds: 2 }}"
  == "the table has 1 condition, but the odds are for 2"

test "a range from 0 to 0 leaves a condition out" {
  (table, no_slump) = (investments(), ranges_of("0..1 0..1 0"))
  expect table.choose(:worst_expected_value(no_slump)) == picks(["fund"], "45")
  expect table.choose(:least_expected_regret(no_slump)) == picks(["stocks"], "15")
}

fn expect_highest(table: Table, criterion: Criterion, scores: List<Fraction>) {
  expect table.scores(criterion) == scores
  expect table.choose(criterion) == model.choice(table.actions, scores, model.most(scores))
}

test "expected value and worst case agree with the model" (draw: Draw) {
  sample = draw.sample()
  (table, probabilities) = (sample.table, sample.probabilities)
  means = table.actions.map(action => model.mean(probabilities, action.payoffs))
  expect_highest(table, :expected_value(Probabilities(probabilities)), means)
  expect_highest(table, :worst_case, table.actions.map(action => model.least(action.payoffs)))
}

fn expect_lowest(table: Table, criterion: Criterion, scores: List<Fraction>) {
  expect table.scores(criterion) == scores
  expect table.choose(criterion) == model.choice(table.actions, scores, model.least(scores))
}

test "least regret agrees with the model" (draw: Draw) {
  sample = draw.sample()
  table = sample.table
  regrets = model.regrets(table.actions)
  expect table.regrets() == regrets
  expect_lowest(table, :least_regret, regrets.map(row => model.most(row)))
}

test "the criteria for ranges agree with the model" (draw: Draw) {
  sample = draw.sample()
  (table, ranges) = (sample.table, Ranges(sample.bounds))
  corners = model.corners(sample.bounds)
  worst_means = table.actions.map(
    action => model.least(corners.map(corner => model.mean(corner, action.payoffs)))
  )
  expect_highest(table, :worst_expected_value(ranges), worst_means)

  worst_regrets = model.regrets(table.actions)
    .map(row => model.most(corners.map(corner => model.mean(corner, row))))
  expect_lowest(table, :least_expected_regret(ranges), worst_regrets)
}

test "with exact probabilities, least expected regret picks as expected value does" (draw: Draw) {
  sample = draw.sample()
  pinned = Ranges(sample.probabilities.map(probability => Bounds(probability, probability)))
  expect sample.table.choose(:least_expected_regret(pinned)).actions
    == sample.table.choose(:expected_value(Probabilities(sample.probabilities))).actions
}
