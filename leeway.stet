// Shows how far a probability can shift before the choice by expected value changes.

part of payoff

// The choice holds strictly between `down` and `up`. Where one is none, it holds all the way to 0
// or to 1. If the probability is already at a flip, both are that flip.
pub data Leeway {
  choice: Choice,
  // The condition's probability, as it was given.
  probability: Fraction,
  down: Flip?,
  up: Flip?,
}

// Returns the choice by expected value, and the nearest flip on each side of a condition's
// probability. The other conditions keep their proportions, as in `flips`.
pub fn Table.leeway(self, condition: Str, probabilities: Probabilities) -> Leeway
    fails ShiftError | OddsMismatch {
  claim succeeds == @can_shift(condition, probabilities)
  claim if succeeds and result.down is some(flip) {
    @is_exact_tie(flip) and not result.probability.is_below(flip.probability)
  }

  claim if succeeds and result.up is some(flip) {
    @is_exact_tie(flip) and not flip.probability.is_below(result.probability)
  }

  flips = @flips(condition, probabilities)
  probability = probabilities.list()[@column_of(condition)]
  Leeway {
    choice: @choose(:expected_value(probabilities)),
    down: flips.last_where(flip => flip.probability.compare(probability) <= 0),
    up: flips.first_where(flip => flip.probability.compare(probability) >= 0),
    probability,
  }
}
