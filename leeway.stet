// Shows how far a probability can shift before the choice by expected value changes.

part of payoff

// The choice holds strictly between `down` and `up`. Where one is none, it holds all the way to 0
// or to 1. If the probability is already at a flip, both are that flip.
pub data Leeway {
  choice: Choice,
  // The condition's probability, as it was given.
  probability: Fraction,
  down: Flip?,
  up: Flip?,
}

// Returns the choice by expected value, and the nearest flip on each side of a condition's
// probability. The other conditions keep their proportions, as in `flips`.
pub fn Table.leeway(self, condition: Str, probabilities: Probabilities) -> Leeway
    fails ShiftError | OddsMismatch {
  claim succeeds == @can_shift(condition, probabilities)
  claim if succeeds and result.down is some(flip) {
    @is_exact_tie(flip) and not result.probability.is_below(flip.probability)
  }

  claim if succeeds and result.up is some(flip) {
    @is_exact_tie(flip) and not flip.probability.is_below(result.probability)
  }

  claim if succeeds and @choose(:expected_value(probabilities)) returns choice {
    result.choice == choice
  }

  claim if succeeds {
    @is_choice(result.choice.actions, probabilities)
      and @is_shifted(condition, probabilities, result.probability, probabilities)
  }

  claim if succeeds and @flips(condition, probabilities) returns flips { result.has_nearest(flips) }
  claim if succeeds { are_around(result.down, result.up, result.probability) }

  // The choice holds all through the leeway.
  claim if succeeds {
    every point: Fraction {
      every shifted: Probabilities {
        if @is_shifted(condition, probabilities, point, shifted) and result.spans(point) {
          @is_choice(result.choice.actions, shifted)
        }
      }
    }
  }

  flips = @flips(condition, probabilities)
  probability = probabilities.list()[@column_of(condition)]
  leeway = Leeway {
    choice: @choose(:expected_value(probabilities)),
    down: nearest_down(flips, probability),
    up: nearest_up(flips, probability),
    probability,
  }

  proof choice_holds(self, condition, probabilities, flips, leeway)
  leeway
}

spec fn Leeway.spans(self, point: Fraction) -> Bool { is_within(@down, @up, point) }

spec fn Leeway.has_nearest(self, flips: [Flip]) -> Bool {
  is_nearest_down(@down, flips, @probability) and is_nearest_up(@up, flips, @probability)
}

proof fn choice_holds(
  table: Table,
  condition: Str,
  given: Probabilities,
  flips: [Flip],
  leeway: Leeway,
) {
  require table.misses_no_change(condition, given, flips), leeway.has_nearest(flips)
  require table.is_shifted(condition, given, leeway.probability, given)
  require table.is_choice(leeway.choice.actions, given)
  claim are_around(leeway.down, leeway.up, leeway.probability) by {
    nearest_are_around(leeway.down, leeway.up, flips, given, leeway.probability)
  }

  claim every point: Fraction {
    every shifted: Probabilities {
      if table.is_shifted(condition, given, point, shifted) and leeway.spans(point) {
        table.is_choice(leeway.choice.actions, shifted)
      }
    }
  } by {
    span_is_a_gap(leeway.down, leeway.up, flips, leeway.probability, point)
  }
}
