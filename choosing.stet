// Scores the actions by a criterion, and picks the best.

part of payoff

// Each criterion holds what it needs to know about the odds.
pub type Criterion =
  // The highest expected payoff.
  | expected_value(Probabilities)
  // The highest worst payoff.
  | worst_case
  // The smallest largest regret, which is the shortfall from the best action in hindsight.
  | least_regret
  // The highest expected payoff, with each action given the probabilities that are worst for it.
  | worst_expected_value(Ranges)
  // The smallest expected regret, with each action given the probabilities that are worst for it.
  | least_expected_regret(Ranges)

// The names of all the actions that tie for best, in the table's order, and the score that they
// share.
pub data Choice { actions: List<Text>, score: Fraction }

// The odds are for another number of conditions than the table has.
pub data OddsMismatch { conditions: Size, odds: Size }

pub OddsMismatch is Shown {
  fn text(self) -> Text {
    "the table has {@conditions.with_noun("condition", "conditions")}, but the odds are for {@odds}"
  }
}

// Picks the best actions by the criterion.
pub fn Table.choose(self, criterion: Criterion) -> Choice fails OddsMismatch {
  claim succeeds == @fits(criterion)

  // Every action with the best merit is picked, and no other.
  claim if succeeds and @merits(criterion) returns merits {
    every i, action in @actions {
      result.actions.has(action.name) == sums.is_highest(merits, merits[i].value())
        and if result.actions.has(action.name) {
          @is_score(criterion, merits[i].value(), result.score)
        }
    }
  }

  claim if succeeds { result.actions.size > 0 and @is_selection(result.actions) }
  claim if succeeds and criterion is :expected_value(probabilities) {
    @is_choice(result.actions, probabilities)
  }

  // An action that's worse than another under every condition is never picked.
  claim if succeeds { @has_none_always_worse(result.actions) }

  merits = @merits(criterion)
  best = sums.highest(merits)
  prove every i in 0..@actions.size {
    every k in 0..@actions.size {
      if @actions[i].is_always_worse(@actions[k]) { merits[i].value() < merits[k].value() }
    }
  } by {
    worse_has_less_merit(self, criterion, i, k, merits[i].value(), merits[k].value())
  }

  winners = List.filled_by(merits.size, i => i).filter(i => merits[i].compare(best) == 0)
  Choice { actions: @names_at(winners), score: @score(criterion, best) }
}

// Returns each action's score by the criterion, in the table's order. That's a payoff, or for a
// criterion of regret, a regret, where lower is better.
pub fn Table.scores(self, criterion: Criterion) -> List<Fraction> fails OddsMismatch {
  claim succeeds == @fits(criterion)
  claim if succeeds and @merits(criterion) returns merits {
    result.size == merits.size
      and every i, score in result { @is_score(criterion, merits[i].value(), score) }
  }

  @merits(criterion).map(merit => @score(criterion, merit))
}

// An action's merit is the numerator of its score, over a denominator that all the actions share.
// For a regret it's minus that, so the highest merit always wins.
fn Table.merits(self, criterion: Criterion) -> List<Integer> fails OddsMismatch {
  claim succeeds == @fits(criterion)
  claim if succeeds {
    result.size == @actions.size
      and every i, merit in result { @is_merit(criterion, i, merit.value()) }
  }

  match criterion {
    :expected_value(probabilities) => {
      @check_odds(probabilities.weights.size)
      @rows.map(row => sums.weigh(probabilities.weights, row))
    }
    :worst_case => @rows.map(row => sums.lowest(row))
    :least_regret => @gaps.map(row => sums.lowest(row))
    :worst_expected_value(ranges) => {
      @check_odds(ranges.lows.size)
      @rows.map(row => ranges.lowest_mean(row))
    }
    :least_expected_regret(ranges) => {
      @check_odds(ranges.lows.size)
      @gaps.map(row => ranges.lowest_mean(row))
    }
  }
}

fn Table.score(self, criterion: Criterion, merit: Integer) -> Fraction {
  claim @is_score(criterion, merit.value(), result)

  match criterion {
    :expected_value(probabilities) => @mean(merit, probabilities.total)
    :worst_case => fraction.reduce(merit, @denominator)
    :least_regret => fraction.reduce(merit.neg(), @denominator)
    :worst_expected_value(ranges) => @mean(merit, ranges.total)
    :least_expected_regret(ranges) => @mean(merit.neg(), ranges.total)
  }
}

// Returns the expected value that a weighted sum of a row stands for.
fn Table.mean(self, sum: Integer, total_weight: Integer) -> Fraction {
  proved require total_weight.value() > 0
  claim result.is_ratio(sum.value(), @denominator.value() * total_weight.value())

  fraction.reduce(sum, fraction.multiply_denominators(@denominator, total_weight))
}

fn Table.check_odds(self, count: Size) fails OddsMismatch {
  if count != @conditions.size {
    fail OddsMismatch { conditions: @conditions.size, odds: count }
  }
}

fn Table.names_at(self, positions: [Int]) -> List<Text> {
  proved require envelope.are_positions(positions, @actions.size)
  claim every i, action in @actions { result.has(action.name) == positions.has(i) }
  claim @is_selection(result)

  positions.map(i => @actions[i].name)
}

// The names are those of some actions, once each and in the table's order.
spec fn Table.is_selection(self, names: [Text]) -> Bool {
  (every name in names { @actions.any(action => action.name == name) })
    and every k in 1..names.size {
      every i, earlier in @actions {
        every j, later in @actions {
          if earlier.name == names[k - 1] and later.name == names[k] { i < j }
        }
      }
    }
}

// The names are those of the actions with the highest expected payoff.
spec fn Table.is_choice(self, names: [Text], probabilities: Probabilities) -> Bool {
  every i, action in @actions { names.has(action.name) == @is_best(i, probabilities) }
}

spec fn Table.is_best(self, action: Int, probabilities: Probabilities) -> Bool {
  0 <= action < @rows.size and every row in @rows {
    sums.weighted(probabilities.weights, row) <= sums.weighted(probabilities.weights, @rows[action])
  }
}

// What each criterion means.
spec fn Table.is_merit(self, criterion: Criterion, action: Int, merit: Int) -> Bool {
  0 <= action < @actions.size and match criterion {
    :expected_value(probabilities) => merit == sums.weighted(probabilities.weights, @rows[action])
    :worst_case => sums.is_lowest(@rows[action], merit)
    :least_regret => sums.is_lowest(@gaps[action], merit)
    :worst_expected_value(ranges) => ranges.is_lowest_mean(@rows[action], merit)
    :least_expected_regret(ranges) => ranges.is_lowest_mean(@gaps[action], merit)
  }
}

spec fn Table.is_score(self, criterion: Criterion, merit: Int, score: Fraction) -> Bool {
  match criterion {
    :expected_value(probabilities) =>
      score.is_ratio(merit, @denominator.value() * probabilities.total.value())
    :worst_case => score.is_ratio(merit, @denominator.value())
    :least_regret => score.is_ratio(-merit, @denominator.value())
    :worst_expected_value(ranges) =>
      score.is_ratio(merit, @denominator.value() * ranges.total.value())
    :least_expected_regret(ranges) =>
      score.is_ratio(-merit, @denominator.value() * ranges.total.value())
  }
}

spec fn Table.fits(self, criterion: Criterion) -> Bool {
  match criterion {
    :expected_value(probabilities) => probabilities.weights.size == @conditions.size
    :worst_case | :least_regret => true
    :worst_expected_value(ranges) | :least_expected_regret(ranges) =>
      ranges.lows.size == @conditions.size
  }
}

spec fn Table.has_none_always_worse(self, names: [Text]) -> Bool {
  every action in @actions {
    every other in @actions {
      if action.is_always_worse(other) { not names.has(action.name) }
    }
  }
}

// This is about the payoffs as they were given, and not about the table's rows.
spec fn Action.is_always_worse(self, other: Action) -> Bool {
  @payoffs.size == other.payoffs.size
    and every j, payoff in @payoffs { payoff.is_below(other.payoffs[j]) }
}

proof fn rows_keep_order(table: Table, a: Int, b: Int) {
  require 0 <= a < table.actions.size, 0 <= b < table.actions.size
  claim every j in 0..table.conditions.size {
    table.actions[a].payoffs[j].is_below(table.actions[b].payoffs[j])
      == (table.rows[a][j].value() < table.rows[b][j].value())
  } by {
    fraction.order_by_numerators(
      table.actions[a].payoffs[j],
      table.actions[b].payoffs[j],
      table.rows[a][j].value(),
      table.rows[b][j].value(),
      table.denominator.value(),
    )
  }
}

proof fn worse_has_less_merit(
  table: Table,
  criterion: Criterion,
  worse: Int,
  better: Int,
  worse_merit: Int,
  better_merit: Int,
) {
  require table.fits(criterion)
  require table.is_merit(criterion, worse, worse_merit),
    table.is_merit(criterion, better, better_merit)
  claim if table.actions[worse].is_always_worse(table.actions[better]) {
    worse_merit < better_merit
  } by {
    rows_keep_order(table, worse, better)
    (lower, higher) = (table.rows[worse], table.rows[better])
    prove sums.is_all_below(table.gaps[worse], table.gaps[better])
    if criterion is :expected_value(probabilities) {
      sums.weighted_grows(probabilities.weights, lower, higher, lower.size)
    } else if criterion is :worst_expected_value(ranges) {
      ranges.lowest_mean_grows(lower, higher, worse_merit, better_merit)
    } else if criterion is :least_expected_regret(ranges) {
      ranges.lowest_mean_grows(table.gaps[worse], table.gaps[better], worse_merit, better_merit)
    }
  }
}
