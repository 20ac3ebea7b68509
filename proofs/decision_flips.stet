// Lemmas that carry what's known of curves over to options and their probabilities.

part of payoff

// Whether a height at the point stands for the same expected value as a sum weighted by `shifted`.
spec fn stands_for(
  height: Int,
  sum: Int,
  shift: Shift,
  point: Fraction,
  shifted: Probabilities,
) -> Bool {
  height * shifted.total.value() == sum * (shift.rest.total.value() * point.bottom())
}

// Each curve is its option's expected payoff, with `common` in place of the option's denominator.
spec fn Table.has_curves(
  self,
  inspections: [Inspection],
  shift: Shift,
  common: Int,
  curves: [List<Ramp>],
) -> Bool {
  common > 0 and curves.size == inspections.size + 1 and every at, curve in curves {
    curve.size > 0 and @is_curve(inspections, at, shift, common, curve)
  }
}

spec fn Table.is_curve(
  self,
  inspections: [Inspection],
  at: Int,
  shift: Shift,
  common: Int,
  curve: [Ramp],
) -> Bool {
  opaque
  every point: Fraction {
    every shifted: Probabilities {
      if shift.passes_through(shifted, point) {
        stands_for(
          envelope.peak(curve, point) * option_denominator(inspections, at),
          @option_sum(inspections, at, shifted) * common,
          shift,
          point,
          shifted,
        )
      }
    }
  }
}

spec fn Inspection.is_part_ramp(
  self,
  seen: Int,
  shift: Shift,
  numbers: [Integer],
  ramp: Ramp,
) -> Bool {
  opaque
  every point: Fraction {
    every shifted: Probabilities {
      if shift.passes_through(shifted, point) {
        stands_for(ramp.height(point), @part(seen, shifted, numbers), shift, point, shifted)
      }
    }
  }
}

// The sum is what the best actions bring after the first `results` results, less the cost.
spec fn Table.has_parts(
  self,
  inspection: Inspection,
  results: Int,
  shift: Shift,
  sum: RunningSum,
) -> Bool {
  opaque
  every point: Fraction {
    every shifted: Probabilities {
      if shift.passes_through(shifted, point) {
        stands_for(
          sum.height(point),
          @informed_first(inspection, shifted, results) - @cost_sum(inspection, shifted),
          shift,
          point,
          shifted,
        )
      }
    }
  }
}

// The curve is the inspection's expected payoff after its cost.
spec fn Table.has_all_parts(self, inspection: Inspection, shift: Shift, curve: [Ramp]) -> Bool {
  opaque
  every point: Fraction {
    every shifted: Probabilities {
      if shift.passes_through(shifted, point) {
        stands_for(envelope.peak(curve, point), @net(inspection, shifted), shift, point, shifted)
      }
    }
  }
}

spec fn DecisionFlip.lists_marked(self, inspections: [Inspection], standing: Standing) -> Bool {
  @probability == standing.point
    and are_marked(inspections, @below, standing.below)
    and are_marked(inspections, @tied, standing.tied)
    and are_marked(inspections, @above, standing.above)
}

proof fn product_gives_part(
  inspection: Inspection,
  seen: Int,
  probabilities: Probabilities,
  numbers: [Integer],
  product: [Integer],
  count: Int,
) {
  require inspection.rows.size == probabilities.weights.size == numbers.size == product.size
  require 0 <= seen < inspection.results.size, 0 <= count <= numbers.size
  require every j, row in inspection.rows {
    product[j].value() == row[seen].value() * numbers[j].value()
  }

  claim sums.weighted_first(probabilities.weights, product, count)
    == inspection.part_of_first(seen, probabilities, numbers, count)

  if count > 0 {
    product_gives_part(inspection, seen, probabilities, numbers, product, count - 1)
  }
}

// If each ramp stands for a sum, the highest ramp stands for the best sum.
proof fn peak_stands_for_best(
  ramps: [Ramp],
  row_sums: [Int],
  best: Int,
  shift: Shift,
  point: Fraction,
  shifted: Probabilities,
) {
  require ramps.size == row_sums.size, row_sums.has(best), every sum in row_sums { sum <= best }
  require every i, ramp in ramps {
    stands_for(ramp.height(point), row_sums[i], shift, point, shifted)
  }

  claim stands_for(envelope.peak(ramps, point), best, shift, point, shifted)

  (peak, total, scale) =
    (envelope.peak(ramps, point), shifted.total.value(), shift.rest.total.value() * point.bottom())
  prove every i, ramp in ramps {
    (if ramp.height(point) == peak { peak * total <= best * scale })
      and if row_sums[i] == best { best * scale <= peak * total }
  }
}

proof fn ramps_give_best(
  table: Table,
  ramps: [Ramp],
  shift: Shift,
  point: Fraction,
  shifted: Probabilities,
) {
  require table.has_ramps(shift, ramps), shift.passes_through(shifted, point)
  claim stands_for(
    envelope.peak(ramps, point),
    table.best_weighted(shifted.weights),
    shift,
    point,
    shifted,
  )

  row_sums = table.rows.map(row => sums.weighted(shifted.weights, row))
  prove every i, ramp in ramps {
    stands_for(ramp.height(point), row_sums[i], shift, point, shifted)
  } by {
    odds.height_by_mean(shift, ramp, table.rows[i], shifted, point)
  }

  peak_stands_for_best(ramps, row_sums, table.best_weighted(shifted.weights), shift, point, shifted)
}

proof fn part_is_added(
  table: Table,
  inspection: Inspection,
  seen: Int,
  shift: Shift,
  before: RunningSum,
  ramps: [Ramp],
  after: RunningSum,
) {
  require seen >= 0, table.has_parts(inspection, seen, shift, before), ramps.size == table.rows.size
  require every i, ramp in ramps { inspection.is_part_ramp(seen, shift, table.rows[i], ramp) }
  require every point: Fraction {
    if point.is_probability() {
      after.height(point) == before.height(point) + envelope.peak(ramps, point)
    }
  }

  claim table.has_parts(inspection, seen + 1, shift, after)

  prove every point: Fraction {
    every shifted: Probabilities {
      if shift.passes_through(shifted, point) {
        stands_for(
          after.height(point),
          table.informed_first(inspection, shifted, seen + 1) - table.cost_sum(inspection, shifted),
          shift,
          point,
          shifted,
        )
      }
    }
  } by {
    shifted.gives_probability(shift.condition, point)
    parts = table.rows.map(row => inspection.part(seen, shifted, row))
    peak_stands_for_best(
      ramps,
      parts,
      table.best_part(inspection, seen, shifted),
      shift,
      point,
      shifted,
    )
  }
}

proof fn scaled_stands_for(
  height: Int,
  sum: Int,
  factor: Int,
  denominator: Int,
  common: Int,
  shift: Shift,
  point: Fraction,
  shifted: Probabilities,
) {
  require stands_for(height, sum, shift, point, shifted), factor * denominator == common
  claim stands_for(height * factor * denominator, sum * common, shift, point, shifted)
}

// Two options' heights are in the same order as their expected payoffs.
proof fn heights_order_options(
  table: Table,
  inspections: [Inspection],
  shift: Shift,
  common: Int,
  curves: [List<Ramp>],
  point: Fraction,
  shifted: Probabilities,
  a: Int,
  b: Int,
) {
  require table.has_curves(inspections, shift, common, curves), shift.passes_through(shifted, point)
  require 0 <= a < curves.size, 0 <= b < curves.size
  claim table.pays_less(inspections, a, b, shifted)
    == (envelope.peak(curves[a], point) < envelope.peak(curves[b], point))

  order_survives_scaling(
    envelope.peak(curves[a], point),
    option_denominator(inspections, a),
    table.option_sum(inspections, a, shifted),
    envelope.peak(curves[b], point),
    option_denominator(inspections, b),
    table.option_sum(inspections, b, shifted),
    common,
    shift,
    point,
    shifted,
  )
}

proof fn order_survives_scaling(
  a_height: Int,
  a_denominator: Int,
  a_sum: Int,
  b_height: Int,
  b_denominator: Int,
  b_sum: Int,
  common: Int,
  shift: Shift,
  point: Fraction,
  shifted: Probabilities,
) {
  require a_denominator > 0, b_denominator > 0, common > 0
  require stands_for(a_height * a_denominator, a_sum * common, shift, point, shifted)
  require stands_for(b_height * b_denominator, b_sum * common, shift, point, shifted)
  claim (a_height < b_height) == (a_sum * b_denominator < b_sum * a_denominator)

  (total, scale) = (shifted.total.value(), shift.rest.total.value() * point.bottom())
  multiply_both_sides(a_height * a_denominator * total, a_sum * common * scale, b_denominator)
  multiply_both_sides(b_height * b_denominator * total, b_sum * common * scale, a_denominator)
}

proof fn best_is_highest(
  table: Table,
  inspections: [Inspection],
  shift: Shift,
  common: Int,
  curves: [List<Ramp>],
  point: Fraction,
  shifted: Probabilities,
) {
  require table.has_curves(inspections, shift, common, curves), shift.passes_through(shifted, point)
  claim point.is_probability()
  claim every at, curve in curves {
    table.is_best_option(inspections, at, shifted) == envelope.is_highest(curves, curve, point)
  }

  shifted.gives_probability(shift.condition, point)
  prove every a in 0..curves.size {
    every b in 0..curves.size {
      table.pays_less(inspections, a, b, shifted)
        == (envelope.peak(curves[a], point) < envelope.peak(curves[b], point))
    }
  } by {
    heights_order_options(table, inspections, shift, common, curves, point, shifted, a, b)
  }
}

proof fn height_gives_payoff(
  table: Table,
  height: Int,
  denominator: Int,
  sum: Int,
  common: Int,
  shift: Shift,
  point: Fraction,
  shifted: Probabilities,
  payoff: Fraction,
) {
  require denominator > 0,
    common > 0,
    stands_for(height * denominator, sum * common, shift, point, shifted)

  spec (unit, total, scale) =
    (table.denominator.value(), shifted.total.value(), shift.rest.total.value() * point.bottom())

  require payoff.is_ratio(height, unit * (common * scale))

  claim table.is_mean(payoff, sum, denominator, shifted)

  multiply_both_sides(
    payoff.top() * (unit * (common * scale)),
    height * payoff.bottom(),
    denominator * total,
  )
  multiply_both_sides(height * denominator * total, sum * common * scale, payoff.bottom())
  scaling_keeps_order(
    payoff.top() * (unit * (denominator * total)),
    sum * payoff.bottom(),
    common * scale,
  )
}

proof fn flip_is_exact(
  table: Table,
  inspections: [Inspection],
  shift: Shift,
  common: Int,
  curves: [List<Ramp>],
  standing: Standing,
  flip: DecisionFlip,
) {
  require table.has_curves(inspections, shift, common, curves)
  require standing.is_exact(curves), flip.lists_marked(inspections, standing)
  require shift.passes_through(flip.probabilities, standing.point)
  require flip.payoff.is_ratio(
    standing.height.value(),
    table.denominator.value() * (common * (shift.rest.total.value() * standing.point.bottom())),
  )
  claim table.is_decision(inspections, flip.tied, flip.probabilities)
  claim table.is_best_payoff(inspections, flip.payoff, flip.probabilities)

  (point, shifted) = (standing.point, flip.probabilities)
  best_is_highest(table, inspections, shift, common, curves, point, shifted)
  prove every at, curve in curves {
    if standing.tied[at] { table.pays(inspections, at, shifted, flip.payoff) }
  } by {
    height_gives_payoff(
      table,
      envelope.peak(curve, point),
      option_denominator(inspections, at),
      table.option_sum(inspections, at, shifted),
      common,
      shift,
      point,
      shifted,
      flip.payoff,
    )
  }
}

proof fn flip_differs(
  inspections: [Inspection],
  curves: [List<Ramp>],
  standing: Standing,
  flip: DecisionFlip,
) {
  require standing.is_exact(curves), standing.differs(), flip.lists_marked(inspections, standing)
  claim flip.changes_decision()

  prove every option in flip.below { flip.tied.has(option) }
  prove every option in flip.above { flip.tied.has(option) }
  prove (flip.below.size > 0) == standing.below.has(true)
  prove (flip.above.size > 0) == standing.above.has(true)
}

proof fn sides_are_decisions(
  table: Table,
  inspections: [Inspection],
  condition: Str,
  given: Probabilities?,
  shift: Shift,
  common: Int,
  curves: [List<Ramp>],
  points: [Fraction],
  standing: Standing,
  flip: DecisionFlip,
) {
  require table.is_shift(condition, given, shift),
    table.has_curves(inspections, shift, common, curves)
  require standing.has_true_sides(curves, points), flip.lists_marked(inspections, standing)
  claim table.decision_has_sides(inspections, condition, given, points, flip)

  prove every point: Fraction {
    every shifted: Probabilities {
      if shift.passes_through(shifted, point) and not point.is_among(points) {
        (if point.is_below(flip.probability)
            and fraction.none_between(points, point, flip.probability) {
          table.is_decision(inspections, flip.below, shifted)
        })
          and if flip.probability.is_below(point)
              and fraction.none_between(points, flip.probability, point) {
                table.is_decision(inspections, flip.above, shifted)
              }
      }
    }
  } by {
    best_is_highest(table, inspections, shift, common, curves, point, shifted)
  }
}

proof fn decision_stays(
  table: Table,
  inspections: [Inspection],
  condition: Str,
  given: Probabilities?,
  shift: Shift,
  common: Int,
  curves: [List<Ramp>],
  points: [Fraction],
) {
  require table.is_shift(condition, given, shift),
    table.has_curves(inspections, shift, common, curves)
  require envelope.highest_changes_only_at(curves, points)
  claim table.decision_changes_only_at(inspections, condition, given, points)

  prove every here: Fraction {
    every odds_here: Probabilities {
      every there: Fraction {
        every odds_there: Probabilities {
          if shift.passes_through(odds_here, here)
              and shift.passes_through(odds_there, there)
              and fraction.share_a_gap(points, here, there) {
            every at in 0..=inspections.size {
              table.is_best_option(inspections, at, odds_here)
                == table.is_best_option(inspections, at, odds_there)
            }
          }
        }
      }
    }
  } by {
    best_is_highest(table, inspections, shift, common, curves, here, odds_here)
    best_is_highest(table, inspections, shift, common, curves, there, odds_there)
  }
}
