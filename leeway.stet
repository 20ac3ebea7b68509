// Shows how far a probability can shift before the choice by expected value changes.

part of payoff

// The choice holds strictly between `down` and `up`. Where one is none, it holds all the way to 0
// or to 1. If the probability is already at a flip, both are that flip.
pub data Leeway {
  choice: Choice,
  // The condition's probability, as it was given.
  probability: Fraction,
  down: Flip?,
  up: Flip?,
}

// Returns the choice by expected value, and the nearest flip on each side of a condition's
// probability. The other conditions keep their proportions, as in `flips`.
pub fn Table.leeway(self, condition: Str, probabilities: Probabilities) -> Leeway
    fails ShiftError | OddsMismatch {
  claim succeeds == @can_shift(condition, probabilities)
  claim if succeeds and result.down is some(flip) {
    @is_exact_tie(flip) and not result.probability.is_below(flip.probability)
  }

  claim if succeeds and result.up is some(flip) {
    @is_exact_tie(flip) and not flip.probability.is_below(result.probability)
  }

  claim if succeeds and @choose(:expected_value(probabilities)) returns choice {
    result.choice == choice
  }

  claim if succeeds {
    @is_choice(result.choice.actions, probabilities)
      and @is_shifted(condition, probabilities, result.probability, probabilities)
  }

  claim if succeeds and @flips(condition, probabilities) returns flips {
    are_nearest(result.down, result.up, flips, result.probability)
  }

  claim if succeeds { are_around(result.down, result.up, result.probability) }

  // The choice holds all through the leeway.
  claim if succeeds { @choice_holds_within(condition, probabilities, result) }

  flips = @flips(condition, probabilities)
  probability = probabilities.list()[@column_of(condition)]
  leeway = Leeway {
    choice: @choose(:expected_value(probabilities)),
    down: nearest_down(flips, probability),
    up: nearest_up(flips, probability),
    probability,
  }

  proof choice_holds(self, condition, probabilities, flips, leeway)
  leeway
}

spec fn Table.choice_holds_within(
  self,
  condition: Str,
  given: Probabilities,
  leeway: Leeway,
) -> Bool {
  opaque
  every point: Fraction {
    every shifted: Probabilities {
      if @is_shifted(condition, given, point, shifted)
          and is_within(leeway.down, leeway.up, point) {
        @is_choice(leeway.choice.actions, shifted)
      }
    }
  }
}

proof fn choice_holds(
  table: Table,
  condition: Str,
  given: Probabilities,
  flips: [Flip],
  leeway: Leeway,
) {
  require table.choice_changes_only_at(condition, given, points_of(flips))
  require are_nearest(leeway.down, leeway.up, flips, leeway.probability)
  require table.is_shifted(condition, given, leeway.probability, given)
  require table.is_choice(leeway.choice.actions, given)
  claim are_around(leeway.down, leeway.up, leeway.probability) by {
    nearest_are_around(leeway.down, leeway.up, flips, given, leeway.probability)
  }

  claim table.choice_holds_within(condition, given, leeway)

  prove every point: Fraction {
    every shifted: Probabilities {
      if table.is_shifted(condition, given, point, shifted)
          and is_within(leeway.down, leeway.up, point) {
        table.is_choice(leeway.choice.actions, shifted)
      }
    }
  } by {
    span_is_a_gap(leeway.down, leeway.up, flips, leeway.probability, point)
  }
}
