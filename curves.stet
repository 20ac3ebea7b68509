// A curve is some ramps, and its height at a point is the highest ramp's.

part of envelope

// The curve's height at a point, times the point's denominator.
pub spec fn peak(curve: [Ramp], point: Fraction) -> Int {
  opaque

  claim every ramp in curve { ramp.height(point) <= result }
  claim if curve.size == 0 {
    result == 0
  } else {
    any ramp in curve { ramp.height(point) == result }
  }

  sums.max_of(curve.map(ramp => ramp.height(point)))
}

// Returns a curve that's as high as the two together, from 0 to 1. It only adds the ramps that lead
// at the same time, so it has no more ramps than the two have between them.
pub fn add(a: [Ramp], b: [Ramp]) -> List<Ramp> {
  proved require a.size > 0 and b.size > 0
  claim result.size > 0
  claim every point: Fraction {
    if point.is_probability() { peak(result, point) == peak(a, point) + peak(b, point) }
  }

  (first, second) = (leading_stretches(a), leading_stretches(b))
  var sum = List<Ramp>(), i = 0, k = 0
  while i < first.size and k < second.size {
    invariant stays_under_both(sum, a, b)
    invariant every point: Fraction {
      if point.is_probability() and (is_passed(first, i, point) or is_passed(second, k, point)) {
        reaches_both(sum, a, b, point)
      }
    }

    decreases first.size - i + second.size - k

    proof both_lead(a, first, i, b, second, k)
    proof both_lead(b, second, k, a, first, i)
    sum.push(first[i].ramp.plus(second[k].ramp))
    if first[i].to.compare(second[k].to) <= 0 { i += 1 } else { k += 1 }
  }

  sum
}

// Adds up many curves. `add` goes over every ramp of both its curves, so adding each to one long
// sum would take time that grows with their square. This adds them in pairs, then pairs of pairs,
// and so on, as a binary counter carries: the subtotal at k is empty, or else the sum of 2^k
// curves.
pub type RunningSum { start: List<Ramp>, subtotals: List<List<Ramp>> }
  claim @start.size > 0

pub spec fn RunningSum.height(self, point: Fraction) -> Int {
  opaque
  peak(@start, point) + sum_of_peaks(@subtotals, point)
}

spec fn sum_of_peaks(curves: [List<Ramp>], point: Fraction) -> Int {
  curves.sum(curve => peak(curve, point))
}

pub fn RunningSum.new(take start: List<Ramp>) -> RunningSum {
  proved require start.size > 0
  claim every point: Fraction { result.height(point) == peak(old start, point) }

  RunningSum { start, subtotals: [] }
}

pub fn RunningSum.add(edit self, take curve: List<Ramp>) {
  proved require curve.size > 0
  claim every point: Fraction {
    if point.is_probability() {
      @height(point) == (old self).height(point) + peak(old curve, point)
    }
  }

  var carry = curve
  for k in 0..@subtotals.size {
    invariant carry.size > 0 and every point: Fraction {
      if point.is_probability() {
        sum_of_peaks(@subtotals, point) + peak(carry, point)
          == sum_of_peaks(old @subtotals, point) + peak(old curve, point)
      }
    }

    if @subtotals[k].is_empty() {
      @subtotals[k] = carry
      return
    }

    carry = add(@subtotals[k], carry)
    @subtotals[k] = []
  }

  @subtotals.push(carry)
}

pub fn RunningSum.total(self) -> List<Ramp> {
  claim result.size > 0
  claim every point: Fraction {
    if point.is_probability() { peak(result, point) == @height(point) }
  }

  var sum = @start
  for k, subtotal in @subtotals {
    invariant sum.size > 0 and every point: Fraction {
      if point.is_probability() {
        peak(sum, point) == peak(@start, point) + sum_of_peaks(@subtotals[..k], point)
      }
    }

    if not subtotal.is_empty() { sum = add(sum, subtotal) }
  }

  sum
}

pub fn scale(curve: [Ramp], factor: Integer) -> List<Ramp> {
  proved require factor.value() > 0
  claim result.size == curve.size
  claim every point: Fraction { peak(result, point) == peak(curve, point) * factor.value() } by {
    peak_scales(curve, result, factor.value(), point)
  }

  curve.map(ramp => Ramp { start: ramp.start.mul(factor), slope: ramp.slope.mul(factor) })
}

fn Ramp.plus(self, other: Ramp) -> Ramp {
  claim every point: Fraction { result.height(point) == @height(point) + other.height(point) }

  Ramp { start: @start.add(other.start), slope: @slope.add(other.slope) }
}

fn leading_stretches(ramps: [Ramp]) -> List<Stretch> {
  proved require ramps.size > 0
  claim are_leaders(result, ramps)

  stretches_of(ramps, sums.rising_order(ramps.map(ramp => ramp.slope)))
}
