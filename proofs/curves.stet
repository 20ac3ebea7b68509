// Lemmas about adding curves.

part of envelope

// No line of the sum is ever higher than the two curves together.
spec fn stays_under_both(sum: [Line], a: [Line], b: [Line]) -> Bool {
  every line in sum {
    every point: Fraction { line.height(point) <= peak(a, point) + peak(b, point) }
  }
}

spec fn reaches_both(sum: [Line], a: [Line], b: [Line], point: Fraction) -> Bool {
  any line in sum { line.height(point) == peak(a, point) + peak(b, point) }
}

// Whether the point comes before this stretch. Every point comes before the end of the stretches.
spec fn is_passed(stretches: [Stretch], at: Int, point: Fraction) -> Bool {
  not 0 <= at < stretches.size or point.is_below(stretches[at].from)
}

// Of two stretches, the one that ends first has both their lines on top from the later start.
proof fn both_lead(a: [Line], first: [Stretch], i: Int, b: [Line], second: [Stretch], k: Int) {
  require are_leaders(first, a), 0 <= i < first.size
  require are_leaders(second, b), 0 <= k < second.size
  claim every point: Fraction {
    if point.is_probability()
        and not second[k].to.is_below(first[i].to)
        and is_passed(first, i + 1, point)
        and not is_passed(first, i, point)
        and not is_passed(second, k, point) {
      first[i].line.height(point) == peak(a, point)
        and second[k].line.height(point) == peak(b, point)
    }
  } by {
    leads_within(a, first[i], point)
    leads_within(b, second[k], point)
  }
}

proof fn peak_scales(curve: [Line], scaled: [Line], factor: Int, point: Fraction) {
  require factor > 0, curve.size == scaled.size
  require every i, line in curve {
    scaled[i].start.value() == line.start.value() * factor
      and scaled[i].slope.value() == line.slope.value() * factor
  }

  claim peak(scaled, point) == peak(curve, point) * factor

  prove every i, line in curve {
    scaled[i].height(point) == line.height(point) * factor
      and scaled[i].height(point) <= peak(curve, point) * factor
  }
}
