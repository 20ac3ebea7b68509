// Lemmas about adding curves.

part of envelope

// No ramp of the sum is ever higher than the two curves together.
spec fn stays_under_both(sum: [Ramp], a: [Ramp], b: [Ramp]) -> Bool {
  every ramp in sum {
    every point: Fraction { ramp.height(point) <= peak(a, point) + peak(b, point) }
  }
}

spec fn reaches_both(sum: [Ramp], a: [Ramp], b: [Ramp], point: Fraction) -> Bool {
  any ramp in sum { ramp.height(point) == peak(a, point) + peak(b, point) }
}

// Whether the point comes before this stretch. Every point comes before the end of the stretches.
spec fn is_passed(stretches: [Stretch], at: Int, point: Fraction) -> Bool {
  not 0 <= at < stretches.size or point.is_below(stretches[at].from)
}

// Of two stretches, the one that ends first has both their ramps on top from the later start.
proof fn both_lead(a: [Ramp], first: [Stretch], i: Int, b: [Ramp], second: [Stretch], k: Int) {
  require are_leaders(first, a), 0 <= i < first.size
  require are_leaders(second, b), 0 <= k < second.size
  claim every point: Fraction {
    if point.is_probability()
        and not second[k].to.is_below(first[i].to)
        and is_passed(first, i + 1, point)
        and not is_passed(first, i, point)
        and not is_passed(second, k, point) {
      first[i].ramp.height(point) == peak(a, point)
        and second[k].ramp.height(point) == peak(b, point)
    }
  } by {
    leads_within(a, first[i], point)
    leads_within(b, second[k], point)
  }
}

proof fn peak_scales(curve: [Ramp], scaled: [Ramp], factor: Int, point: Fraction) {
  require factor > 0, curve.size == scaled.size
  require every i, ramp in curve {
    scaled[i].start.value() == ramp.start.value() * factor
      and scaled[i].slope.value() == ramp.slope.value() * factor
  }

  claim peak(scaled, point) == peak(curve, point) * factor

  prove every i, ramp in curve {
    scaled[i].height(point) == ramp.height(point) * factor
      and scaled[i].height(point) <= peak(curve, point) * factor
  }
}
