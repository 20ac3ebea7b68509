// Ranges of probabilities.

part of odds

// The lowest and the highest probability that a condition may have.
pub data Bounds { low: Fraction, high: Fraction }

pub fn Bounds.new(take low: Fraction, take high: Fraction) -> Bounds {
  claim result.low == old low and result.high == old high

  Bounds { low, high }
}

// A range for each condition, in the order of a table's conditions. They allow any probabilities
// that are within the ranges and add up to 1.
pub type Ranges {
  internal readonly lows: List<Integer>,
  internal readonly highs: List<Integer>,
  internal readonly total: Integer,
}
  claim @lows.size == @highs.size
  claim every j, low in @lows { 0 <= low.value() <= @highs[j].value() }
  claim sum_of(@lows) <= @total.value() <= sum_of(@highs) and @total.value() > 0

// Fails unless each range is within 0 to 1, and together they allow probabilities that add up to 1.
pub fn Ranges.new(bounds: [Bounds]) -> Ranges fails OddsError {
  claim succeeds == are_possible(bounds)
  claim if succeeds { result.lows.size == bounds.size }
  claim if succeeds {
    every j, each in bounds {
      each.low.is_ratio(result.lows[j].value(), result.total.value())
        and each.high.is_ratio(result.highs[j].value(), result.total.value())
    }
  }

  for at, each in bounds {
    invariant every j in 0..at { bounds[j].is_range() }

    check_probability(each.low)
    check_probability(each.high)
    if each.low.compare(each.high) > 0 { fail :backward_range(each) }
  }

  (given_lows, given_highs) = (bounds.map(each => each.low), bounds.map(each => each.high))
  total = fraction.common_denominator(given_lows, fraction.common_denominator(given_highs))
  lows = fraction.numerators_over(given_lows, total)
  highs = fraction.numerators_over(given_highs, total)
  prove every j, each in bounds { 0 <= lows[j].value() <= highs[j].value() } by {
    fraction.order_by_numerators(
      each.high,
      each.low,
      highs[j].value(),
      lows[j].value(),
      total.value(),
    )
  }

  (least, most) = (sums.add_up(lows), sums.add_up(highs))
  proof fraction.total_by_numerators(given_lows, lows, total.value())
  proof fraction.total_by_numerators(given_highs, highs, total.value())
  if least.compare(total) > 0 { fail :lows_too_high(fraction.reduce(least, total)) }
  if most.compare(total) < 0 { fail :highs_too_low(fraction.reduce(most, total)) }
  Ranges { lows, highs, total }
}

// Each range runs forward within 0 to 1, and 1 is between the total of the lows and that of the
// highs.
pub spec fn are_possible(bounds: [Bounds]) -> Bool {
  bounds.all(each => each.is_range())
    and not fraction.total_of(bounds.map(each => each.low)).is_above_one()
    and not fraction.total_of(bounds.map(each => each.high)).is_below_one()
}

pub spec fn Bounds.is_range(self) -> Bool {
  @low.is_probability() and @high.is_probability() and not @high.is_below(@low)
}

// Whether each of the probabilities is within its range.
pub spec fn Ranges.allows(self, probabilities: Probabilities) -> Bool {
  probabilities.weights.size == @lows.size and every j, weight in probabilities.weights {
    @lows[j].value() * probabilities.total.value()
      <= weight.value() * @total.value()
      <= @highs[j].value() * probabilities.total.value()
  }
}
