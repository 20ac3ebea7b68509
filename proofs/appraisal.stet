// Lemmas about the sums that an inspection's worth is made of.

part of payoff

proof fn weights_give_chance(
  inspection: Inspection,
  seen: Int,
  probabilities: Probabilities,
  weights: [Integer],
  count: Int,
) {
  require inspection.are_weights_with(weights, seen, probabilities), 0 <= count <= weights.size
  claim sums.sum_of_first(weights, count) == inspection.chance_of_first(seen, probabilities, count)

  if count > 0 {
    weights_give_chance(inspection, seen, probabilities, weights, count - 1)
  }
}

proof fn weights_give_best(
  table: Table,
  inspection: Inspection,
  seen: Int,
  probabilities: Probabilities,
  weights: [Integer],
) {
  require inspection.are_weights_with(weights, seen, probabilities)
  require weights.size == table.conditions.size
  claim table.best_weighted(weights) == table.best_part(inspection, seen, probabilities)

  prove every row in table.rows {
    sums.weighted(weights, row) == inspection.part(seen, probabilities, row)
  }
}

// The first `results` results' parts of a weighted sum over the first `count` conditions.
spec fn parts_of_first(
  inspection: Inspection,
  probabilities: Probabilities,
  numbers: [Integer],
  results: Int,
  count: Int,
) -> Int {
  if results <= 0 { return 0 }
  parts_of_first(inspection, probabilities, numbers, results - 1, count)
    + inspection.part_of_first(results - 1, probabilities, numbers, count)
}

// Some result is always seen, so the results' parts add up to the whole.
proof fn parts_add_up(
  inspection: Inspection,
  probabilities: Probabilities,
  numbers: [Integer],
  count: Int,
) {
  require inspection.rows.size == probabilities.weights.size == numbers.size
  require 0 <= count <= numbers.size
  claim parts_of_first(inspection, probabilities, numbers, inspection.results.size, count)
    == sums.weighted_first(probabilities.weights, numbers, count) * inspection.denominator.value()

  parts_grow(inspection, probabilities, numbers, inspection.results.size, count)
  if count > 0 { parts_add_up(inspection, probabilities, numbers, count - 1) }
}

proof fn parts_grow(
  inspection: Inspection,
  probabilities: Probabilities,
  numbers: [Integer],
  results: Int,
  count: Int,
) {
  require inspection.rows.size == probabilities.weights.size == numbers.size
  require 0 <= count <= numbers.size, 0 <= results <= inspection.results.size
  claim parts_of_first(inspection, probabilities, numbers, results, count)
    == if count == 0 {
      0
    } else {
      parts_of_first(inspection, probabilities, numbers, results, count - 1)
        + sums.sum_of_first(inspection.rows[count - 1], results) * (
          probabilities.weights[count - 1].value() * numbers[count - 1].value()
        )
    }

  if results > 0 {
    parts_grow(inspection, probabilities, numbers, results - 1, count)
  }
}

proof fn part_keeps_order(
  inspection: Inspection,
  seen: Int,
  probabilities: Probabilities,
  lower: [Integer],
  higher: [Integer],
  count: Int,
) {
  require lower.size == higher.size,
    every j in 0..lower.size { lower[j].value() <= higher[j].value() }
  require 0 <= count <= lower.size
  claim inspection.part_of_first(seen, probabilities, lower, count)
    <= inspection.part_of_first(seen, probabilities, higher, count)

  if count > 0 {
    part_keeps_order(inspection, seen, probabilities, lower, higher, count - 1)
  }
}

// After each result, the best action does as well as any one action, and no better than knowing the
// condition.
proof fn informed_is_between(
  table: Table,
  inspection: Inspection,
  probabilities: Probabilities,
  action: Int,
  results: Int,
) {
  require 0 <= action < table.rows.size, results >= 0

  spec count = table.conditions.size
  claim parts_of_first(inspection, probabilities, table.rows[action], results, count)
    <= table.informed_first(inspection, probabilities, results)
    <= parts_of_first(inspection, probabilities, table.best_row, results, count)

  if results > 0 {
    seen = results - 1
    informed_is_between(table, inspection, probabilities, action, seen)
    prove every row in table.rows {
      inspection.part(seen, probabilities, row)
        <= inspection.part(seen, probabilities, table.best_row)
    } by {
      part_keeps_order(inspection, seen, probabilities, row, table.best_row, count)
    }
  }
}

proof fn gain_is_bounded(table: Table, inspection: Inspection, probabilities: Probabilities) {
  require table.can_appraise(inspection, probabilities)
  claim 0
    <= table.gain(inspection, probabilities)
    <= table.certain_gain(probabilities) * inspection.denominator.value()

  (results, count) = (inspection.results.size, table.conditions.size)
  parts_add_up(inspection, probabilities, table.best_row, count)
  prove every i, row in table.rows {
    sums.weighted(probabilities.weights, row) * inspection.denominator.value()
      <= table.informed(inspection, probabilities)
      <= sums.weighted(probabilities.weights, table.best_row) * inspection.denominator.value()
  } by {
    informed_is_between(table, inspection, probabilities, i, results)
    parts_add_up(inspection, probabilities, row, count)
  }
}

proof fn worth_is_bounded(
  table: Table,
  inspection: Inspection,
  probabilities: Probabilities,
  worth: Fraction,
) {
  require table.can_appraise(inspection, probabilities)
  require table.is_mean(
    worth,
    table.gain(inspection, probabilities),
    inspection.denominator.value(),
    probabilities,
  )
  claim worth.top() >= 0
  claim every ceiling: Fraction {
    if table.is_mean(ceiling, table.certain_gain(probabilities), 1, probabilities) {
      not ceiling.is_below(worth)
    }
  } by {
    gain_is_bounded(table, inspection, probabilities)
    means_keep_order(
      table,
      probabilities,
      ceiling,
      table.certain_gain(probabilities),
      1,
      worth,
      table.gain(inspection, probabilities),
      inspection.denominator.value(),
    )
  }
}

proof fn means_keep_order(
  table: Table,
  probabilities: Probabilities,
  a: Fraction,
  a_sum: Int,
  a_denominator: Int,
  b: Fraction,
  b_sum: Int,
  b_denominator: Int,
) {
  require a_denominator > 0, table.is_mean(a, a_sum, a_denominator, probabilities)
  require b_denominator > 0, table.is_mean(b, b_sum, b_denominator, probabilities)
  claim a.is_below(b) == (a_sum * b_denominator < b_sum * a_denominator)

  (unit, total) = (table.denominator.value(), probabilities.total.value())
  fraction.order_by_numerators(
    a,
    b,
    a_sum * b_denominator,
    b_sum * a_denominator,
    unit * (a_denominator * total) * b_denominator,
  )
}

// A best action for each of the first `results` results.
spec fn best_plan(
  table: Table,
  inspection: Inspection,
  probabilities: Probabilities,
  results: Int,
) -> [Int] {
  require results >= 0
  claim result.size == results and every action in result { 0 <= action < table.rows.size }
  claim table.plan_sum(inspection, probabilities, result)
    == table.informed_first(inspection, probabilities, results)

  if results == 0 { return [] }
  seen = results - 1
  best = table.best_part(inspection, seen, probabilities)
  action = table.rows.find_where(row => inspection.part(seen, probabilities, row) == best) else 0
  best_plan(table, inspection, probabilities, seen) + [action]
}

proof fn informed_is_best_plan(table: Table, inspection: Inspection, probabilities: Probabilities) {
  claim table.is_best_plan_sum(inspection, probabilities, table.informed(inspection, probabilities))

  prove table.is_plan(
    inspection,
    best_plan(table, inspection, probabilities, inspection.results.size),
  )
}
