// Lemmas about how many places keep a range's ends apart.

part of percentages

// The width from `low` to `high`, over the product of their denominators.
spec fn gap(low: Fraction, high: Fraction) -> Int {
  high.top() * low.bottom() - low.top() * high.bottom()
}

proof fn two_steps_are_enough(
  low: Fraction,
  high: Fraction,
  width: Fraction,
  enough: Int,
  places: Int,
) {
  require width.is_ratio(gap(low, high), high.bottom() * low.bottom())
  require width.top() * steps_in_one(enough) > 2 * width.bottom(), 0 <= enough <= places
  claim stay_apart(low, high, places)

  big.exponents_add(10, enough, places - enough)
  spec scale = steps_in_one(places)
  prove width.top() * scale > 2 * width.bottom()
  ratios_keep_order(
    width.top(),
    width.bottom(),
    gap(low, high),
    high.bottom() * low.bottom(),
    scale,
    2,
  )

  // The range is wider than two steps, and each end moves by less than one.
  prove (steps_up(low, places) - 1) * low.bottom() < low.top() * scale
  prove (steps_down(high, places) + 1) * high.bottom() > high.top() * scale
  scaling_keeps_order((steps_up(low, places) - 1) * low.bottom(), low.top() * scale, high.bottom())
  scaling_keeps_order(
    (steps_down(high, places) + 1) * high.bottom(),
    high.top() * scale,
    low.bottom(),
  )
  scaling_keeps_order(
    steps_down(high, places) - steps_up(low, places),
    0,
    high.bottom() * low.bottom(),
  )
}

proof fn part_of_a_step_is_too_little(
  low: Fraction,
  high: Fraction,
  width: Fraction,
  scant: Int,
  places: Int,
) {
  require width.is_ratio(gap(low, high), high.bottom() * low.bottom()), width.top() > 0
  require width.top() * steps_in_one(scant) <= 2 * width.bottom(), 0 <= places < scant
  claim not stay_apart(low, high, places)

  big.exponents_add(10, places + 1, scant - places - 1)
  spec scale = steps_in_one(places)
  prove 10 * scale <= steps_in_one(scant)  // A place fewer makes each step 10 times as wide.
  prove width.top() * scale < width.bottom()
  ratios_keep_order(
    width.top(),
    width.bottom(),
    gap(low, high),
    high.bottom() * low.bottom(),
    scale,
    1,
  )

  // The range is narrower than a step, and each end moves inward.
  prove steps_up(low, places) * low.bottom() >= low.top() * scale
  prove steps_down(high, places) * high.bottom() <= high.top() * scale
  scaling_keeps_order(steps_down(high, places) * high.bottom(), high.top() * scale, low.bottom())
  scaling_keeps_order(
    steps_down(high, places) - steps_up(low, places),
    1,
    high.bottom() * low.bottom(),
  )
}

// If a/b is c/d, then scaling either puts it on the same side of a limit.
proof fn ratios_keep_order(a: Int, b: Int, c: Int, d: Int, scale: Int, limit: Int) {
  require b > 0, d > 0, a * d == c * b
  claim (a * scale < limit * b) == (c * scale < limit * d)
  claim (a * scale > limit * b) == (c * scale > limit * d)
}

// A number's digits say which powers of 10 it's between.
proof fn digits_bound(n: Int) {
  require n >= 0
  decreases n
  claim n < big.power(10, decimal(n).size)
  claim n == 0 or big.power(10, decimal(n).size - 1) <= n

  if n >= 10 { digits_bound(n / 10) }
}
