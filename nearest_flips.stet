// Finds the flips on each side of a probability, for both the choice and the decision.

part of payoff

fn nearest_down<F: AtPoint + Equal + Copy>(flips: [F], point: Fraction) -> F? {
  proved require are_rising(flips)
  claim is_nearest_down(result, flips, point)

  flips.last_where(flip => flip.point().compare(point) <= 0)
}

fn nearest_up<F: AtPoint + Equal + Copy>(flips: [F], point: Fraction) -> F? {
  proved require are_rising(flips)
  claim is_nearest_up(result, flips, point)

  flips.first_where(flip => flip.point().compare(point) >= 0)
}

// Whether the point is strictly between `down` and `up`.
spec fn is_within<F: AtPoint>(down: F?, up: F?, point: Fraction) -> Bool {
  (if down is some(flip) { flip.point().is_below(point) })
    and if up is some(flip) { point.is_below(flip.point()) }
}

// Whether the probability is strictly between `down` and `up`, or else they're both at it.
spec fn are_around<F: AtPoint>(down: F?, up: F?, given: Fraction) -> Bool {
  given.is_probability()
    and (is_within(down, up, given)
      or (down is some(low) and up is some(high) and low.point() == given == high.point()))
}

spec fn are_nearest<F: AtPoint + Equal>(down: F?, up: F?, flips: [F], given: Fraction) -> Bool {
  is_nearest_down(down, flips, given) and is_nearest_up(up, flips, given)
}

// Whether it's the highest of the flips that aren't above the point, or none if they all are.
spec fn is_nearest_down<F: AtPoint + Equal>(down: F?, flips: [F], point: Fraction) -> Bool {
  (if down is some(found) { flips.has(found) and not point.is_below(found.point()) })
    and every flip in flips {
      point.is_below(flip.point())
        or (down is some(found) and not found.point().is_below(flip.point()))
    }
}

spec fn is_nearest_up<F: AtPoint + Equal>(up: F?, flips: [F], point: Fraction) -> Bool {
  (if up is some(found) { flips.has(found) and not found.point().is_below(point) })
    and every flip in flips {
      flip.point().is_below(point)
        or (up is some(found) and not flip.point().is_below(found.point()))
    }
}

proof fn nearest_are_around<F: AtPoint + Equal>(
  down: F?,
  up: F?,
  flips: [F],
  all: Probabilities,
  given: Fraction,
) {
  require are_nearest(down, up, flips, given)
  require any column in 0..all.weights.size { all.gives(column, given) }
  claim are_around(down, up, given)

  prove every column in 0..all.weights.size {
    if all.gives(column, given) { given.is_probability() }
  } by {
    all.gives_probability(column, given)
  }

  if down is some(flip) { flip.point().equals_by_value(given) }
  if up is some(flip) { flip.point().equals_by_value(given) }
}

proof fn span_is_a_gap<F: AtPoint + Equal>(
  down: F?,
  up: F?,
  flips: [F],
  given: Fraction,
  point: Fraction,
) {
  require are_nearest(down, up, flips, given)
  require is_within(down, up, point)
  claim fraction.share_a_gap(points_of(flips), given, point)

  prove every flip in flips {
    (flip.point().is_below(given) and flip.point().is_below(point))
      or (given.is_below(flip.point()) and point.is_below(flip.point()))
  }
}
