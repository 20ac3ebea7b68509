// Lemmas about how many places a percentage needs.

part of percentages

proof fn two_steps_are_enough(low: Fraction, high: Fraction, places: Int) {
  spec (gap, scale) = (high.top() * low.bottom() - low.top() * high.bottom(), steps_in_one(places))

  require gap * scale > 2 * (high.bottom() * low.bottom())

  claim stay_apart(low, high, places)

  // The range is wider than two steps, and each end moves by less than one.
  prove (steps_up(low, places) - 1) * low.bottom() < low.top() * scale
  prove (steps_down(high, places) + 1) * high.bottom() > high.top() * scale

  // The lower end's bound holds over the product of the denominators too.
  scaling_keeps_order((steps_up(low, places) - 1) * low.bottom(), low.top() * scale, high.bottom())

  // So does the upper end's.
  scaling_keeps_order(
    (steps_down(high, places) + 1) * high.bottom(),
    high.top() * scale,
    low.bottom(),
  )

  // Together they leave the ends apart over that product, and so without it.
  scaling_keeps_order(
    steps_down(high, places) - steps_up(low, places),
    0,
    high.bottom() * low.bottom(),
  )
}

// One more place splits each step into 10, so rounding moves a probability no farther.
proof fn finer_steps(probability: Fraction, places: Int) {
  require places >= 0
  claim steps_up(probability, places + 1) <= 10 * steps_up(probability, places)
  claim steps_down(probability, places + 1) >= 10 * steps_down(probability, places)

  scaled = probability.top() * steps_in_one(places)
  tenfold_quotients(scaled, probability.bottom())
}

proof fn tenfold_quotients(a: Int, b: Int) {
  require b > 0
  claim (10 * a).ceil_div(b) <= 10 * a.ceil_div(b)
  claim (10 * a).floor_div(b) >= 10 * a.floor_div(b)
}

proof fn quotient_is_unique(quotient: Int, a: Int, b: Int) {
  require b > 0
  claim if 0 <= quotient * b - a < b { quotient == a.ceil_div(b) }
  claim if 0 <= a - quotient * b < b { quotient == a.floor_div(b) }
  claim if -b < 2 * (quotient * b - a) <= b { quotient == nearest_quotient(a, b) }
}

proof fn more_places_stay_apart(low: Fraction, high: Fraction, fewer: Int, more: Int) {
  require 0 <= fewer <= more
  decreases more
  claim if stay_apart(low, high, fewer) { stay_apart(low, high, more) }
  claim if steps_up(low, fewer) <= steps_down(high, fewer) {
    steps_up(low, more) <= steps_down(high, more)
  }

  if fewer < more {
    more_places_stay_apart(low, high, fewer, more - 1)
    finer_steps(low, more - 1)
    finer_steps(high, more - 1)
  }
}

proof fn more_places_still_meet(goal: Goal, fewer: Int, more: Int) {
  require goal.can_be_met(), 0 <= fewer <= more
  claim if goal.is_met_at(fewer) { goal.is_met_at(more) }

  match goal {
    :stay_around(low, given, high) => {
      more_places_stay_apart(low, high, fewer, more)
      more_places_stay_apart(low, given, fewer, more)
      more_places_stay_apart(given, high, fewer, more)
    }
    :stay_inside(probability) => more_places_stay_inside(probability, fewer, more)
  }
}

// The search only shows where the answer changes, but it can change only once.
proof fn met_from_fewest(goal: Goal, enough: Int, fewest: Int) {
  require goal.can_be_met(), fewest >= 0, goal.is_met_at(enough)
  require fewest == enough or goal.is_met_at(fewest)
  require fewest == 0 or not goal.is_met_at(fewest - 1)
  claim every places: Int {
    if places >= 0 { goal.is_met_at(places) == (places >= fewest) }
  } by {
    if places >= fewest {
      more_places_still_meet(goal, fewest, places)
    } else {
      more_places_still_meet(goal, places, fewest - 1)  // Or else one fewer would do.
    }
  }
}

proof fn apart_stay_around(low: Fraction, given: Fraction, high: Fraction, places: Int) {
  require has_room(low, given, high), both_stay_apart(low, given, high, places)
  claim stay_around(low, given, high, places)

  steps_are_near(low, places)
  steps_are_near(given, places)
  steps_are_near(high, places)
}

proof fn apart_stay_inside(zero: Fraction, probability: Fraction, one: Fraction, places: Int) {
  require zero.top() == 0, one.top() == one.bottom()
  require stay_apart(zero, probability, places), stay_apart(probability, one, places)
  claim stay_inside(probability, places)

  steps_are_near(zero, places)
  steps_are_near(probability, places)
  steps_are_near(one, places)
  inside_by_margins(probability, places)
}

proof fn steps_are_near(probability: Fraction, places: Int) {
  spec (down, up, scale) =
    (steps_down(probability, places), steps_up(probability, places), steps_in_one(places))
  claim down <= up
  claim down * probability.bottom() <= probability.top() * scale <= up * probability.bottom()
  claim if probability.top() == 0 { down == 0 and up == 0 }
  claim if probability.top() == probability.bottom() { down == scale and up == scale }
}

proof fn ends_include(low: Fraction, given: Fraction, high: Fraction, range: RoundedRange) {
  require is_rounded(range, low, high), stay_around(low, given, high, range.places)
  claim not given.is_below(range.low) and not range.high.is_below(given)

  (first, last, scale) =
    (steps_up(low, range.places), steps_down(high, range.places), steps_in_one(range.places))
  steps_are_near(given, range.places)
  prove first * given.bottom() <= given.top() * scale <= last * given.bottom()
}

proof fn ends_are_exact(probability: Fraction, places: Int) {
  require probability.top() == 0 or probability.top() == probability.bottom()
  claim probability.is_ratio(steps_nearest(probability, places), steps_in_one(places))

  (scaled, scale) = (probability.top() * steps_in_one(places), steps_in_one(places))
  quotient_is_unique(if probability.top() == 0 { 0 } else { scale }, scaled, probability.bottom())
}

// The nearest percentage is inside just if it's half a step from 0, and more than that from 100.
proof fn inside_by_margins(probability: Fraction, places: Int) {
  spec (top, bottom, scale) = (probability.top(), probability.bottom(), steps_in_one(places))
  claim stay_inside(probability, places)
    == (2 * (top * scale) >= bottom and 2 * ((bottom - top) * scale) > bottom)

  quotient_by_limit(top * scale, bottom, 1)      // It isn't 0.
  quotient_by_limit(top * scale, bottom, scale)  // It isn't 100.
}

proof fn quotient_by_limit(a: Int, b: Int, limit: Int) {
  require b > 0
  claim (nearest_quotient(a, b) < limit) == (2 * a + b < 2 * (limit * b))
}

proof fn more_places_stay_inside(probability: Fraction, fewer: Int, more: Int) {
  require probability.is_probability(), 0 <= fewer <= more
  claim if stay_inside(probability, fewer) { stay_inside(probability, more) }

  // More places put more steps in the margin from 0.
  inside_by_margins(probability, fewer)
  inside_by_margins(probability, more)
  more_places_have_more_steps(probability.top(), fewer, more)

  // The same goes for the margin from 100.
  more_places_have_more_steps(probability.bottom() - probability.top(), fewer, more)
}

proof fn more_places_have_more_steps(share: Int, fewer: Int, more: Int) {
  require share >= 0, 0 <= fewer <= more
  claim share * steps_in_one(fewer) <= share * steps_in_one(more)
}

// A number's digits say which power of 10 it's below.
proof fn digits_bound(n: Int) {
  require n >= 0
  decreases n
  claim n < big.power(10, decimal(n).size)

  if n >= 10 { digits_bound(n / 10) }
}
