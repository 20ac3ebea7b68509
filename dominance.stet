// Removes the actions that another action beats, whatever the odds.

part of payoff

pub type Dominance =
  // Another action is better under every condition.
  | strict
  // Another action is at least as good under every condition, and better under one.
  | weak

// Returns the table without its dominated actions. Actions with the same payoffs don't dominate
// each other.
pub fn Table.without_dominated(self, dominance: Dominance = :strict) -> Table {
  claim result.conditions == @conditions and result.actions.size > 0
  claim every action in result.actions { @actions.has(action) }
  claim @is_selection(result.actions.map(action => action.name))
  claim every i, action in @actions {
    result.actions.has(action) == not @is_dominated(i, dominance)
  }

  digests = @rows.map(row => Digest.of(row))
  var kept = List<Action>()
  for at, action in @actions {
    invariant every each in kept {
      any i in 0..at { @actions[i] == each }
    }

    invariant @is_selection(kept.map(each => each.name))
    invariant every i, each in @actions {
      kept.has(each) == (i < at and not @is_dominated(i, dominance))
    }

    if not @has_dominator(at, digests, dominance) { kept.push(action) }
  }

  proof highest_sum_is_undominated(self, dominance)
  build(@conditions, kept)
}

// Every pair of rows may have to be compared all the way along, so each row is first put in a form
// that makes this quick: its sum, and its numbers as Ints if they all fit.
data Digest { sum: Integer, ints: List<Int>? }

fn Digest.of(row: [Integer]) -> Digest {
  claim result.describes(row)

  Digest { sum: sums.add_up(row), ints: to_ints(row) }
}

fn to_ints(row: [Integer]) -> List<Int>? {
  claim if result is some(ints) { are_same_numbers(ints, row) }

  var ints = List<Int>()
  for number in row { ints.push(try number.to_int()) }

  ints
}

fn Table.has_dominator(self, action: Size, digests: [Digest], dominance: Dominance) -> Bool {
  proved require action < @actions.size and digests.size == @rows.size
  proved require every i, digest in digests { digest.describes(@rows[i]) }
  claim result == @is_dominated(action, dominance)

  prove every i, other in @actions {
    @actions[action].is_dominated_by(other, dominance)
      == is_row_dominated(@rows[action], @rows[i], dominance)
  } by {
    rows_keep_dominance(self, action, i, dominance)
  }

  for other, digest in digests {
    if dominates(@rows[other], digest, @rows[action], digests[action], dominance) { return true }
  }

  false
}

fn dominates(
  higher: [Integer],
  higher_digest: Digest,
  lower: [Integer],
  lower_digest: Digest,
  dominance: Dominance,
) -> Bool {
  proved require higher.size == lower.size
  proved require higher_digest.describes(higher) and lower_digest.describes(lower)
  claim result == is_row_dominated(lower, higher, dominance)

  // A row that's never behind is ahead somewhere just if it has the higher sum.
  proof sums.sum_keeps_order(lower, higher, lower.size)
  if higher_digest.sum.compare(lower_digest.sum) <= 0 { return false }

  if higher_digest.ints is some(high) and lower_digest.ints is some(low) {
    return match dominance {
      :strict => every j in 0..high.size { high[j] > low[j] }
      :weak => every j in 0..high.size { high[j] >= low[j] }
    }
  }

  match dominance {
    :strict => every j in 0..higher.size { higher[j].compare(lower[j]) > 0 }
    :weak => every j in 0..higher.size { higher[j].compare(lower[j]) >= 0 }
  }
}

spec fn Digest.describes(self, row: [Integer]) -> Bool {
  @sum.value() == sums.sum_of(row) and if @ints is some(ints) { are_same_numbers(ints, row) }
}

spec fn are_same_numbers(ints: [Int], row: [Integer]) -> Bool {
  ints.size == row.size and every j, number in row { ints[j] == number.value() }
}

spec fn Table.is_dominated(self, action: Int, dominance: Dominance) -> Bool {
  0 <= action < @actions.size
    and any other in @actions { @actions[action].is_dominated_by(other, dominance) }
}

spec fn Action.is_dominated_by(self, other: Action, dominance: Dominance) -> Bool {
  match dominance {
    :strict => @is_always_worse(other)
    :weak => @payoffs.size == other.payoffs.size
      and (every j, payoff in @payoffs { not other.payoffs[j].is_below(payoff) })
      and any j, payoff in @payoffs { payoff.is_below(other.payoffs[j]) }
  }
}

spec fn is_row_dominated(lower: [Integer], higher: [Integer], dominance: Dominance) -> Bool {
  sums.is_weakly_below(lower, higher) and (dominance == :weak or sums.is_all_below(lower, higher))
}

proof fn rows_keep_dominance(table: Table, a: Int, b: Int, dominance: Dominance) {
  require 0 <= a < table.actions.size, 0 <= b < table.actions.size
  claim table.actions[a].is_dominated_by(table.actions[b], dominance)
    == is_row_dominated(table.rows[a], table.rows[b], dominance)

  rows_keep_order(table, a, b)
  rows_keep_order(table, b, a)
}

// Some action is always left, since one that dominated the action with the highest sum would have a
// higher sum.
proof fn highest_sum_is_undominated(table: Table, dominance: Dominance) {
  claim any i in 0..table.actions.size { not table.is_dominated(i, dominance) }

  top = with_highest_sum(table.rows, table.rows.size)
  prove every i, other in table.actions {
    not table.actions[top].is_dominated_by(other, dominance)
  } by {
    rows_keep_dominance(table, top, i, dominance)
    sums.sum_keeps_order(table.rows[top], table.rows[i], table.conditions.size)
  }
}

spec fn with_highest_sum(rows: [List<Integer>], count: Int) -> Int {
  require 0 < count <= rows.size
  claim 0 <= result < count
  claim every i in 0..count { sums.sum_of(rows[i]) <= sums.sum_of(rows[result]) }

  if count == 1 { return 0 }
  earlier = with_highest_sum(rows, count - 1)
  if sums.sum_of(rows[earlier]) < sums.sum_of(rows[count - 1]) { count - 1 } else { earlier }
}
