// Shows how far a probability can shift before the choice by expected value changes.

part of payoff

// The choice holds strictly between `down` and `up`. Where one is none, it holds all the way to 0
// or to 1. If the probability is already at a flip, both are that flip.
pub data Leeway {
  choice: Choice,
  // The condition's probability, as it was given.
  probability: Fraction,
  down: Flip?,
  up: Flip?,
}

// Returns the choice by expected value, and the nearest flip on each side of a condition's
// probability. The other conditions keep their proportions, as in `flips`.
pub fn Table.leeway(self, condition: Str, probabilities: Probabilities) -> Leeway
    fails ShiftError | OddsMismatch {
  claim succeeds == @can_shift(condition, probabilities)
  claim if succeeds and result.down is some(flip) {
    @is_exact_tie(flip) and not result.probability.is_below(flip.probability)
  }

  claim if succeeds and result.up is some(flip) {
    @is_exact_tie(flip) and not flip.probability.is_below(result.probability)
  }

  claim if succeeds and @choose(:expected_value(probabilities)) returns choice {
    result.choice == choice
  }

  claim if succeeds {
    @is_choice(result.choice.actions, probabilities)
      and @is_shifted(condition, probabilities, result.probability, probabilities)
  }

  claim if succeeds and @flips(condition, probabilities) returns flips { result.has_nearest(flips) }

  // The choice holds all through the leeway.
  claim if succeeds {
    every point: Fraction {
      every shifted: Probabilities {
        if @is_shifted(condition, probabilities, point, shifted) and result.spans(point) {
          @is_choice(result.choice.actions, shifted)
        }
      }
    }
  }

  flips = @flips(condition, probabilities)
  probability = probabilities.list()[@column_of(condition)]
  leeway = Leeway {
    choice: @choose(:expected_value(probabilities)),
    down: flips.last_where(flip => flip.probability.compare(probability) <= 0),
    up: flips.first_where(flip => flip.probability.compare(probability) >= 0),
    probability,
  }

  prove @is_shifted(condition, probabilities, probability, probabilities)
  prove leeway.has_nearest(flips)
  proof choice_holds(self, condition, probabilities, flips, leeway)
  leeway
}

// Whether the point is strictly between `down` and `up`.
spec fn Leeway.spans(self, point: Fraction) -> Bool {
  (if @down is some(flip) { flip.probability.is_below(point) })
    and if @up is some(flip) { point.is_below(flip.probability) }
}

// Of these flips, `down` is the highest that isn't above the probability, and `up` is the lowest
// that isn't below it.
spec fn Leeway.has_nearest(self, flips: [Flip]) -> Bool {
  (if @down is some(down) {
    flips.has(down) and not @probability.is_below(down.probability)
  })
    and (if @up is some(up) { flips.has(up) and not up.probability.is_below(@probability) })
    and every flip in flips {
      (if not @probability.is_below(flip.probability) {
        @down is some(down) and not down.probability.is_below(flip.probability)
      })
        and if not flip.probability.is_below(@probability) {
          @up is some(up) and not flip.probability.is_below(up.probability)
        }
    }
}

proof fn choice_holds(
  payoffs: Table,
  condition: Str,
  given: Probabilities,
  flips: [Flip],
  leeway: Leeway,
) {
  require payoffs.misses_no_change(condition, given, flips), leeway.has_nearest(flips)
  require payoffs.is_shifted(condition, given, leeway.probability, given)
  require payoffs.is_choice(leeway.choice.actions, given)
  claim every point: Fraction {
    every shifted: Probabilities {
      if payoffs.is_shifted(condition, given, point, shifted) and leeway.spans(point) {
        payoffs.is_choice(leeway.choice.actions, shifted)
      }
    }
  } by {
    span_is_a_gap(leeway, flips, point)
  }
}

proof fn span_is_a_gap(leeway: Leeway, flips: [Flip], point: Fraction) {
  require leeway.has_nearest(flips), leeway.spans(point)
  claim fraction.share_a_gap(points_of(flips), leeway.probability, point)

  prove every flip in flips {
    (flip.probability.is_below(leeway.probability) and flip.probability.is_below(point))
      or (leeway.probability.is_below(flip.probability) and point.is_below(flip.probability))
  } by {
    if leeway.down is some(down) {
      fraction.order_is_transitive(flip.probability, down.probability, point)
    }

    if leeway.up is some(up) {
      fraction.order_is_transitive(up.probability, flip.probability, point)
      fraction.order_is_transitive(flip.probability, point, up.probability)
    }
  }
}
