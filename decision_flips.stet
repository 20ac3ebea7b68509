// Finds the probabilities at which the decision whether to inspect changes.

part of payoff

// A point at which the best options differ from those just below it, or those just above it.
pub data DecisionFlip {
  // The moving condition's probability.
  probability: Fraction,
  // Every condition's probability there.
  probabilities: Probabilities,
  // The options that are best exactly there, and the expected payoff that they share, after costs.
  tied: List<Option>,
  payoff: Fraction,
  // The options that are best just below and just above. None are below 0 or above 1.
  below: List<Option>,
  above: List<Option>,
}

DecisionFlip is AtPoint {
  fn point(self) -> Fraction {
    claim result == @probability

    @probability
  }
}

// Moves a condition's probability from 0 to 1, as `flips` does, and returns each point at which the
// best options change, in rising order. A change of action within the same options doesn't count.
pub fn Table.decision_flips(
  self,
  inspections: [Inspection],
  condition: Str,
  probabilities: Probabilities? = none,
) -> List<DecisionFlip> fails InspectionError | ShiftError | OddsMismatch {
  claim succeeds == (@is_offer(inspections) and @can_shift(condition, probabilities))
  claim if succeeds { are_rising(result) }

  // The tied options are expected to pay exactly the same, and none does better.
  claim if succeeds {
    every flip in result {
      @is_shifted(condition, probabilities, flip.probability, flip.probabilities)
        and @is_decision(inspections, flip.tied, flip.probabilities)
        and @is_best_payoff(inspections, flip.payoff, flip.probabilities)
        and flip.names_options(inspections)
    }
  }

  // The decision changes at each flip, and nowhere else.
  claim if succeeds {
    every flip in result {
      flip.changes_decision()
        and @decision_has_sides(inspections, condition, probabilities, points_of(result), flip)
    }
  }

  claim if succeeds {
    @decision_changes_only_at(inspections, condition, probabilities, points_of(result))
  }

  @check_offer(inspections)
  shift = @shift(condition, probabilities)
  (common, curves) = @curves(inspections, shift)
  standings = envelope.changes(curves)
  flips = standings.map(standing => @decision_flip_at(inspections, shift, common, standing))

  spec points = points_of(flips)
  prove points == points_of(standings)
  proof decision_stays(
    self,
    inspections,
    condition,
    probabilities,
    shift,
    common.value(),
    curves,
    points,
  )
  prove every k, flip in flips {
    @is_decision(inspections, flip.tied, flip.probabilities)
      and @is_best_payoff(inspections, flip.payoff, flip.probabilities)
      and flip.changes_decision()
      and @decision_has_sides(inspections, condition, probabilities, points, flip)
  } by {
    flip_is_exact(self, inspections, shift, common.value(), curves, standings[k], flip)
    flip_differs(inspections, curves, standings[k], flip)
    sides_are_decisions(
      self,
      inspections,
      condition,
      probabilities,
      shift,
      common.value(),
      curves,
      points,
      standings[k],
      flip,
    )
  }

  flips
}

// Returns a denominator that the options share, and each one's curve over that, so that they can be
// compared in whole numbers.
fn Table.curves(self, inspections: [Inspection], shift: Shift) -> (Integer, List<List<Ramp>>) {
  proved require @is_offer(inspections) and shift.rest.weights.size == @conditions.size
  claim @has_curves(inspections, shift, result.0.value(), result.1)

  denominators = List.filled_by(inspections.size + 1, at => denominator_of(inspections, at))
  (common, factors) = fraction.factors_to_common(denominators)
  curves = List.filled_by(factors.size, at => @scaled_curve(inspections, at, shift, factors[at]))
  (common, curves)
}

fn denominator_of(inspections: [Inspection], option: Size) -> Integer {
  proved require option <= inspections.size
  claim result.value() == option_denominator(inspections, option)

  if option == 0 { Integer.from_int(1) } else { inspections[option - 1].denominator }
}

// Returns the option's expected payoff as a curve over the moving probability, times the factor and
// the denominators of the table, the option and the shift.
fn Table.scaled_curve(
  self,
  inspections: [Inspection],
  option: Size,
  shift: Shift,
  factor: Integer,
) -> List<Ramp> {
  proved require @is_offer(inspections) and shift.rest.weights.size == @conditions.size
  proved require option <= inspections.size and factor.value() > 0

  spec denominator = option_denominator(inspections, option)
  claim result.size > 0
    and @is_curve(inspections, option, shift, factor.value() * denominator, result)

  curve = if option == 0 { @ramps(shift) } else { @curve_with(inspections[option - 1], shift) }
  prove every point: Fraction {
    every shifted: Probabilities {
      if shift.passes_through(shifted, point) {
        stands_for(
          envelope.peak(curve, point) * factor.value() * denominator,
          @option_sum(inspections, option, shifted) * (factor.value() * denominator),
          shift,
          point,
          shifted,
        )
      }
    }
  } by {
    if option == 0 { ramps_give_best(self, curve, shift, point, shifted) }

    // This step keeps the search short, for a caller's release.
    scaled_stands_for(
      envelope.peak(curve, point),
      @option_sum(inspections, option, shifted),
      factor.value(),
      denominator,
      factor.value() * denominator,
      shift,
      point,
      shifted,
    )
  }

  envelope.scale(curve, factor)
}

// Takes off the cost, and adds what the best action brings after each result.
fn Table.curve_with(self, inspection: Inspection, shift: Shift) -> List<Ramp> {
  proved require @can_appraise(inspection, shift.rest)
  claim result.size > 0 and @has_all_parts(inspection, shift, result)

  cost = @cost_of(inspection, shift.rest)
  var sum = RunningSum([Ramp { start: cost.neg(), slope: Integer.from_int(0) }])
  for seen in 0..inspection.results.size {
    // At every probability, the sum has the best action's part after each earlier result.
    invariant @has_parts(inspection, seen, shift, sum)

    ramps = @rows.map(row => inspection.ramp(seen, shift, row))
    spec (before, added) = (sum, ramps)
    sum.add(ramps)
    proof part_is_added(self, inspection, seen, shift, before, added, sum)
  }

  sum.total()
}

// Returns the part of the numbers' expected value that comes with this result, as a ramp over the
// moving probability.
fn Inspection.ramp(self, seen: Size, shift: Shift, numbers: [Integer]) -> Ramp {
  proved require seen < @results.size and @rows.size == numbers.size == shift.rest.weights.size
  claim @is_part_ramp(seen, shift, numbers, result)

  product = sums.multiply(@column(seen), numbers)
  ramp = shift.ramp(product)
  prove every point: Fraction {
    every shifted: Probabilities {
      if shift.passes_through(shifted, point) {
        stands_for(ramp.height(point), @part(seen, shifted, numbers), shift, point, shifted)
      }
    }
  } by {
    odds.height_by_mean(shift, ramp, product, shifted, point)
    product_gives_part(self, seen, shifted, numbers, product, numbers.size)
  }

  ramp
}

fn Table.decision_flip_at(
  self,
  inspections: [Inspection],
  shift: Shift,
  common: Integer,
  standing: Standing,
) -> DecisionFlip {
  proved require are_distinct(inspections.map(each => each.name))
    and common.value() > 0
    and standing.point.is_probability()
  proved require standing.below.size
    == standing.tied.size
    == standing.above.size
    == inspections.size + 1
  claim result.lists_marked(inspections, standing)
    and shift.passes_through(result.probabilities, standing.point)
  claim result.payoff.is_ratio(
    standing.height.value(),
    @denominator.value() * (common.value() * (shift.rest.total.value() * standing.point.bottom())),
  )

  point = standing.point
  scale = fraction.multiply_denominators(shift.rest.total, point.denominator)
  DecisionFlip {
    probability: point,
    probabilities: shift.at(point),
    tied: marked_options(inspections, standing.tied),
    payoff: @mean(standing.height, fraction.multiply_denominators(common, scale)),
    below: marked_options(inspections, standing.below),
    above: marked_options(inspections, standing.above),
  }
}

spec fn DecisionFlip.names_options(self, inspections: [Inspection]) -> Bool {
  is_option_list(inspections, @tied)
    and is_option_list(inspections, @below)
    and is_option_list(inspections, @above)
}

// Each side has some of the tied options, unless it's the outer side of 0 or 1, which is empty. At
// least one side that isn't empty differs from the tied options.
spec fn DecisionFlip.changes_decision(self) -> Bool {
  (every option in @below { @tied.has(option) })
    and (every option in @above { @tied.has(option) })
    and (@below.size == 0) == (@probability.top() == 0)
    and (@above.size == 0) == (@probability.top() == @probability.bottom())
    and ((@below.size > 0 and @below != @tied) or (@above.size > 0 and @above != @tied))
}

// Each side's options are the best all the way to the next of the points, or else to 0 or 1.
spec fn Table.decision_has_sides(
  self,
  inspections: [Inspection],
  condition: Str,
  given: Probabilities?,
  points: [Fraction],
  flip: DecisionFlip,
) -> Bool {
  opaque
  every point: Fraction {
    every shifted: Probabilities {
      if @is_shifted(condition, given, point, shifted) and not point.is_among(points) {
        (if point.is_below(flip.probability)
            and fraction.none_between(points, point, flip.probability) {
          @is_decision(inspections, flip.below, shifted)
        })
          and if flip.probability.is_below(point)
              and fraction.none_between(points, flip.probability, point) {
                @is_decision(inspections, flip.above, shifted)
              }
      }
    }
  }
}

// The same options are best at any two probabilities that none of the points separates.
spec fn Table.decision_changes_only_at(
  self,
  inspections: [Inspection],
  condition: Str,
  given: Probabilities?,
  points: [Fraction],
) -> Bool {
  opaque
  every here: Fraction {
    every odds_here: Probabilities {
      every there: Fraction {
        every odds_there: Probabilities {
          if @is_shifted(condition, given, here, odds_here)
              and @is_shifted(condition, given, there, odds_there)
              and fraction.share_a_gap(points, here, there) {
            every at in 0..=inspections.size {
              @is_best_option(inspections, at, odds_here)
                == @is_best_option(inspections, at, odds_there)
            }
          }
        }
      }
    }
  }
}
