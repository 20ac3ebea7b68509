// Finds the probabilities at which the choice by expected value changes.

part of payoff

// A point at which the best actions tie, and would stop tying if the probability moved.
pub data Flip {
  // The moving condition's probability.
  probability: Fraction,
  // Every condition's probability there.
  probabilities: Probabilities,
  // The actions that are picked exactly there, and the expected payoff that they share.
  tied: List<Text>,
  payoff: Fraction,
  // The actions that are picked just below and just above. None are below 0 or above 1.
  below: List<Text>,
  above: List<Text>,
}

Flip is AtPoint {
  fn point(self) -> Fraction {
    claim result == @probability

    @probability
  }
}

// Moves a condition's probability from 0 to 1, and returns each point at which the choice by
// expected value changes, in rising order. The other conditions keep the proportions that they have
// in `probabilities`, which a table with two conditions doesn't need.
pub fn Table.flips(self, condition: Str, probabilities: Probabilities? = none) -> List<Flip>
    fails ShiftError | OddsMismatch {
  claim succeeds == @can_shift(condition, probabilities)
  claim if succeeds {
    every flip in result { @is_exact_tie(flip) and @names_actions(flip) }
  }

  claim if succeeds { are_rising(result) }

  // The choice changes at each flip, from the actions below it to those above, and nowhere else.
  claim if succeeds {
    every flip in result {
      @is_shifted(condition, probabilities, flip.probability, flip.probabilities)
        and @changes_choice(flip)
        and @choice_has_sides(condition, probabilities, points_of(result), flip)
    }
  }

  claim if succeeds {
    @choice_changes_only_at(condition, probabilities, points_of(result))
  }

  // Each tie for best is reported, unless those actions tie at every point.
  claim if succeeds
      and @shift(condition, probabilities) returns shift
      and @ramps(shift) returns ramps {
    every point: Fraction {
      if point.is_probability() and envelope.is_turn(ramps, point) {
        point.is_among(points_of(result))
      }
    }
  }

  shift = @shift(condition, probabilities)
  ramps = @ramps(shift)
  turns = envelope.turns(ramps)
  flips = turns.map(top => @flip_at(shift, ramps, top))

  spec points = points_of(flips)
  proof choice_stays(self, condition, probabilities, shift, ramps, points)
  prove every flip in flips { @choice_has_sides(condition, probabilities, points, flip) } by {
    sides_are_choices(self, condition, probabilities, shift, ramps, points, flip)
  }

  flips
}

fn Table.flip_at(self, shift: Shift, ramps: [Ramp], top: Top) -> Flip {
  proved require @has_ramps(shift, ramps) and top.describes(ramps)
  proved require top.point.is_probability() and envelope.is_turn(ramps, top.point)
  claim result.probability == top.point and shift.passes_through(result.probabilities, top.point)
  claim @is_exact_tie(result) and @names_actions(result) and @changes_choice(result)
  claim @lists_leaders(ramps, result)

  point = top.point
  probabilities = shift.at(point)
  proof best_is_on_top(self, shift, ramps, point, probabilities)
  proof envelope.leaders_are_twins(ramps, top)
  prove ramps[top.flattest].slope.value() < ramps[top.steepest].slope.value()
  Flip {
    probability: point,
    tied: @names_at(top.positions),
    payoff: @mean(sums.weigh(probabilities.weights, @rows[top.steepest]), probabilities.total),
    below: if point.is_zero() { [] } else { @names_on_ramp(ramps, top, top.flattest) },
    above: if point.is_one() { [] } else { @names_on_ramp(ramps, top, top.steepest) },
    probabilities,
  }
}

// Returns the actions that tie with this one at every point.
fn Table.names_on_ramp(self, ramps: [Ramp], top: Top, action: Size) -> List<Text> {
  proved require ramps.size == @actions.size and top.describes(ramps) and top.positions.has(action)
  claim every i, each in @actions { result.has(each.name) == (ramps[i] == ramps[action]) }
  claim @is_selection(result)

  @names_at(top.positions.filter(i => ramps[i] == ramps[action]))
}

// Under the flip's probabilities, no action is expected to pay more than its payoff, and the tied
// ones, of which there are at least two, pay exactly that. Each side's actions are among those, and
// no action is on both sides.
spec fn Table.is_exact_tie(self, flip: Flip) -> Bool {
  weights = flip.probabilities.weights
  denominator = @denominator.value() * flip.probabilities.total.value()
  (any i, a in @actions {
    any k, b in @actions { i != k and flip.tied.has(a.name) and flip.tied.has(b.name) }
  })
    and every i, action in @actions {
      mean = sums.weighted(weights, @rows[i])
      (is_below, is_above) = (flip.below.has(action.name), flip.above.has(action.name))
      flip.tied.has(action.name) == @rows.all(row => sums.weighted(weights, row) <= mean)
        and (if flip.tied.has(action.name) { flip.payoff.is_ratio(mean, denominator) })
        and (if is_below or is_above { flip.tied.has(action.name) and is_below != is_above })
    }
}

spec fn Table.names_actions(self, flip: Flip) -> Bool {
  @is_selection(flip.tied) and @is_selection(flip.below) and @is_selection(flip.above)
}

// The choice at the flip isn't the one on either side, and only the outer side of 0 or 1 is empty.
spec fn Table.changes_choice(self, flip: Flip) -> Bool {
  (any action in @actions {
    flip.tied.has(action.name) and not flip.below.has(action.name)
  })
    and (any action in @actions {
      flip.tied.has(action.name) and not flip.above.has(action.name)
    })
    and (flip.below.size == 0) == (flip.probability.top() == 0)
    and (flip.above.size == 0) == (flip.probability.top() == flip.probability.bottom())
}

// Each side's actions are the choice all the way to the next of the points, or else to 0 or 1.
spec fn Table.choice_has_sides(
  self,
  condition: Str,
  given: Probabilities?,
  points: [Fraction],
  flip: Flip,
) -> Bool {
  opaque
  every point: Fraction {
    every shifted: Probabilities {
      if @is_shifted(condition, given, point, shifted) and not point.is_among(points) {
        (if point.is_below(flip.probability)
            and fraction.none_between(points, point, flip.probability) {
          @is_choice(flip.below, shifted)
        })
          and if flip.probability.is_below(point)
              and fraction.none_between(points, flip.probability, point) {
                @is_choice(flip.above, shifted)
              }
      }
    }
  }
}

// The same actions are best at any two probabilities that none of the points separates.
spec fn Table.choice_changes_only_at(
  self,
  condition: Str,
  given: Probabilities?,
  points: [Fraction],
) -> Bool {
  opaque
  every here: Fraction {
    every odds_here: Probabilities {
      every there: Fraction {
        every odds_there: Probabilities {
          if @is_shifted(condition, given, here, odds_here)
              and @is_shifted(condition, given, there, odds_there)
              and fraction.share_a_gap(points, here, there) {
            every i in 0..@actions.size { @is_best(i, odds_here) == @is_best(i, odds_there) }
          }
        }
      }
    }
  }
}
