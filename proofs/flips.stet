// Lemmas that carry what's known of ramps over to actions and their probabilities.

part of payoff

spec fn Table.lists_leaders(self, ramps: [Ramp], flip: Flip) -> Bool {
  point = flip.probability
  ramps.size == @actions.size and every i, action in @actions {
    flip.below.has(action.name)
        == (point.top() > 0 and envelope.leads_before(ramps, ramps[i], point))
      and flip.above.has(action.name)
        == (point.top() < point.bottom() and envelope.leads_after(ramps, ramps[i], point))
  }
}

proof fn best_is_on_top(
  table: Table,
  shift: Shift,
  ramps: [Ramp],
  point: Fraction,
  shifted: Probabilities,
) {
  require table.has_ramps(shift, ramps), shift.passes_through(shifted, point)
  claim point.is_probability()
  claim every i, ramp in ramps {
    table.is_best(i, shifted) == envelope.is_on_top(ramps, ramp, point)
  }

  shifted.gives_probability(shift.condition, point)
  prove every i, ramp in ramps {
    every k, other in ramps {
      (other.height(point) <= ramp.height(point))
        == (sums.weighted(shifted.weights, table.rows[k])
          <= sums.weighted(shifted.weights, table.rows[i]))
    }
  } by {
    shift.heights_order_means(other, table.rows[k], ramp, table.rows[i], shifted, point)
  }
}

proof fn sides_are_choices(
  table: Table,
  condition: Str,
  given: Probabilities?,
  shift: Shift,
  ramps: [Ramp],
  points: [Fraction],
  flip: Flip,
) {
  require table.is_shift(condition, given, shift), table.has_ramps(shift, ramps)
  require envelope.has_every_turn(ramps, points)
  require flip.probability.is_probability(), table.lists_leaders(ramps, flip)
  claim table.choice_has_sides(condition, given, points, flip)

  prove every point: Fraction {
    every shifted: Probabilities {
      if shift.passes_through(shifted, point)
          and not point.is_among(points)
          and point.is_below(flip.probability)
          and fraction.none_between(points, point, flip.probability) {
        table.is_choice(flip.below, shifted)
      }
    }
  } by {
    best_is_on_top(table, shift, ramps, point, shifted)
    envelope.lead_carries(ramps, points, point, flip.probability)
  }

  prove every point: Fraction {
    every shifted: Probabilities {
      if shift.passes_through(shifted, point)
          and not point.is_among(points)
          and flip.probability.is_below(point)
          and fraction.none_between(points, flip.probability, point) {
        table.is_choice(flip.above, shifted)
      }
    }
  } by {
    best_is_on_top(table, shift, ramps, point, shifted)
    envelope.lead_carries(ramps, points, flip.probability, point)
  }
}

proof fn choice_stays(
  table: Table,
  condition: Str,
  given: Probabilities?,
  shift: Shift,
  ramps: [Ramp],
  points: [Fraction],
) {
  require table.is_shift(condition, given, shift), table.has_ramps(shift, ramps)
  require envelope.has_every_turn(ramps, points)
  claim table.choice_changes_only_at(condition, given, points)

  prove every here: Fraction {
    every odds_here: Probabilities {
      every there: Fraction {
        every odds_there: Probabilities {
          if shift.passes_through(odds_here, here)
              and shift.passes_through(odds_there, there)
              and fraction.share_a_gap(points, here, there) {
            every i in 0..table.actions.size {
              table.is_best(i, odds_here) == table.is_best(i, odds_there)
            }
          }
        }
      }
    }
  } by {
    best_is_on_top(table, shift, ramps, here, odds_here)
    best_is_on_top(table, shift, ramps, there, odds_there)
    envelope.top_stays(ramps, points, here, there)
  }
}
