// Lemmas about how many places a percentage needs.

part of percentages

// The width from `low` to `high`, over the product of their denominators.
spec fn gap(low: Fraction, high: Fraction) -> Int {
  high.top() * low.bottom() - low.top() * high.bottom()
}

proof fn two_steps_are_enough(low: Fraction, high: Fraction, width: Fraction, places: Int) {
  require width.is_ratio(gap(low, high), high.bottom() * low.bottom())
  require width.top() * steps_in_one(places) > 2 * width.bottom()
  claim stay_apart(low, high, places)

  spec scale = steps_in_one(places)
  ratios_keep_order(
    width.top(),
    width.bottom(),
    gap(low, high),
    high.bottom() * low.bottom(),
    scale,
    2,
  )

  // The range is wider than two steps, and each end moves by less than one.
  prove (steps_up(low, places) - 1) * low.bottom() < low.top() * scale
  prove (steps_down(high, places) + 1) * high.bottom() > high.top() * scale

  // Each of those holds over the product of the denominators too.
  scaling_keeps_order((steps_up(low, places) - 1) * low.bottom(), low.top() * scale, high.bottom())
  scaling_keeps_order(
    (steps_down(high, places) + 1) * high.bottom(),
    high.top() * scale,
    low.bottom(),
  )
  scaling_keeps_order(
    steps_down(high, places) - steps_up(low, places),
    0,
    high.bottom() * low.bottom(),
  )
}

// One more place splits each step into 10, so rounding moves a probability no farther.
proof fn finer_steps(probability: Fraction, places: Int) {
  require places >= 0
  claim steps_up(probability, places + 1) <= 10 * steps_up(probability, places)
  claim steps_down(probability, places + 1) >= 10 * steps_down(probability, places)

  scaled = probability.top() * steps_in_one(places)
  tenfold_quotients(scaled, probability.bottom())
}

proof fn tenfold_quotients(a: Int, b: Int) {
  require b > 0
  claim (10 * a).ceil_div(b) <= 10 * a.ceil_div(b)
  claim (10 * a).floor_div(b) >= 10 * a.floor_div(b)
}

proof fn quotient_is_unique(quotient: Int, a: Int, b: Int) {
  require b > 0
  claim if 0 <= quotient * b - a < b { quotient == a.ceil_div(b) }
  claim if 0 <= a - quotient * b < b { quotient == a.floor_div(b) }
  claim if -b < 2 * (quotient * b - a) <= b { quotient == nearest_quotient(a, b) }
}

proof fn more_places_stay_apart(low: Fraction, high: Fraction, fewer: Int, more: Int) {
  require 0 <= fewer <= more
  decreases more
  claim if stay_apart(low, high, fewer) { stay_apart(low, high, more) }
  claim if steps_up(low, fewer) <= steps_down(high, fewer) {
    steps_up(low, more) <= steps_down(high, more)
  }

  if fewer < more {
    more_places_stay_apart(low, high, fewer, more - 1)
    finer_steps(low, more - 1)
    finer_steps(high, more - 1)
  }
}

proof fn more_places_stay_around(
  low: Fraction,
  given: Fraction,
  high: Fraction,
  fewer: Int,
  more: Int,
) {
  require 0 <= fewer <= more
  claim if stay_around(low, given, high, fewer) { stay_around(low, given, high, more) }

  more_places_stay_apart(low, high, fewer, more)
  more_places_stay_apart(low, given, fewer, more)
  more_places_stay_apart(given, high, fewer, more)
}

proof fn fewer_places_are_too_few(low: Fraction, given: Fraction, high: Fraction, places: Int) {
  require places == 0 or not stay_around(low, given, high, places - 1)
  claim every fewer in 0..places { not stay_around(low, given, high, fewer) } by {
    more_places_stay_around(low, given, high, fewer, places - 1)
  }
}

proof fn room_is_enough(low: Fraction, given: Fraction, high: Fraction, first: Int, second: Int) {
  require has_room(low, given, high), first >= 0, second >= 0
  require if low.is_below(given) { stay_apart(low, given, first) }
  require if given.is_below(high) { stay_apart(given, high, second) }

  spec places = max(first, second)
  claim stay_around(low, given, high, places)

  more_places_stay_apart(low, given, first, places)
  more_places_stay_apart(given, high, second, places)
  steps_are_near(low, places)
  steps_are_near(given, places)
  steps_are_near(high, places)
}

proof fn steps_are_near(probability: Fraction, places: Int) {
  spec (down, up, scale) =
    (steps_down(probability, places), steps_up(probability, places), steps_in_one(places))
  claim down <= up
  claim down * probability.bottom() <= probability.top() * scale <= up * probability.bottom()
  claim if probability.top() == 0 { down == 0 and up == 0 }
  claim if probability.top() == probability.bottom() { down == scale and up == scale }
}

proof fn ends_include(low: Fraction, given: Fraction, high: Fraction, range: RoundedRange) {
  require is_rounded(range, low, high), stay_around(low, given, high, range.places)
  claim not given.is_below(range.low) and not range.high.is_below(given)

  (first, last, scale) =
    (steps_up(low, range.places), steps_down(high, range.places), steps_in_one(range.places))
  steps_are_near(given, range.places)
  prove first * given.bottom() <= given.top() * scale <= last * given.bottom()
}

proof fn ends_are_exact(probability: Fraction, places: Int) {
  require probability.top() == 0 or probability.top() == probability.bottom()
  claim probability.is_ratio(steps_nearest(probability, places), steps_in_one(places))

  (scaled, scale) = (probability.top() * steps_in_one(places), steps_in_one(places))
  quotient_is_unique(if probability.top() == 0 { 0 } else { scale }, scaled, probability.bottom())
}

// The nearest percentage is inside just if it's half a step from 0, and more than that from 100.
proof fn inside_by_margins(probability: Fraction, places: Int) {
  spec (top, bottom, scale) = (probability.top(), probability.bottom(), steps_in_one(places))
  claim stays_inside(probability, places)
    == (2 * (top * scale) >= bottom and 2 * ((bottom - top) * scale) > bottom)

  quotient_by_limit(top * scale, bottom, 1)      // It isn't 0.
  quotient_by_limit(top * scale, bottom, scale)  // It isn't 100.
}

proof fn quotient_by_limit(a: Int, b: Int, limit: Int) {
  require b > 0
  claim (nearest_quotient(a, b) < limit) == (2 * a + b < 2 * (limit * b))
}

proof fn more_places_stay_inside(probability: Fraction, fewer: Int, more: Int) {
  require probability.is_probability(), 0 <= fewer <= more
  claim if stays_inside(probability, fewer) { stays_inside(probability, more) }

  // More places put more steps in each margin.
  inside_by_margins(probability, fewer)
  inside_by_margins(probability, more)
  more_places_have_more_steps(probability.top(), fewer, more)
  more_places_have_more_steps(probability.bottom() - probability.top(), fewer, more)
}

proof fn more_places_have_more_steps(share: Int, fewer: Int, more: Int) {
  require share >= 0, 0 <= fewer <= more
  claim share * steps_in_one(fewer) <= share * steps_in_one(more)
}

proof fn margins_are_enough(probability: Fraction, rest: Fraction, below: Int, above: Int) {
  spec (top, bottom) = (probability.top(), probability.bottom())

  require probability.is_probability(), rest.is_ratio(bottom - top, bottom), below >= 0, above >= 0
  require top * steps_in_one(below) > 2 * bottom
  require rest.top() * steps_in_one(above) > 2 * rest.bottom()

  claim stays_inside(probability, max(below, above))

  ratios_keep_order(rest.top(), rest.bottom(), bottom - top, bottom, steps_in_one(above), 2)
  more_places_have_more_steps(top, below, max(below, above))
  more_places_have_more_steps(bottom - top, above, max(below, above))
  inside_by_margins(probability, max(below, above))
}

proof fn fewest_stay_inside(probability: Fraction, enough: Int, fewest: Int) {
  require probability.is_probability(), fewest >= 0, stays_inside(probability, enough)
  require fewest == enough or stays_inside(probability, fewest)
  require fewest == 0 or not stays_inside(probability, fewest - 1)
  claim every places: Int {
    if places >= 0 { stays_inside(probability, places) == (places >= fewest) }
  } by {
    if places >= fewest {
      more_places_stay_inside(probability, fewest, places)
    } else {
      more_places_stay_inside(probability, places, fewest - 1)  // Or else one fewer would do.
    }
  }
}

// If a/b is c/d, then scaling either puts it on the same side of a limit.
proof fn ratios_keep_order(a: Int, b: Int, c: Int, d: Int, scale: Int, limit: Int) {
  require b > 0, d > 0, a * d == c * b
  claim (a * scale > limit * b) == (c * scale > limit * d)
}

// A number's digits say which power of 10 it's below.
proof fn digits_bound(n: Int) {
  require n >= 0
  decreases n
  claim n < big.power(10, decimal(n).size)

  if n >= 10 { digits_bound(n / 10) }
}
