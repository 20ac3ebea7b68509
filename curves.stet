// A curve is some lines, and its height at a point is the highest line's.

part of envelope

// The curve's height at a point, times the point's denominator.
pub spec fn peak(curve: [Line], point: Fraction) -> Int {
  opaque

  claim every line in curve { line.height(point) <= result }
  claim if curve.size == 0 {
    result == 0
  } else {
    any line in curve { line.height(point) == result }
  }

  sums.max_of(curve.map(line => line.height(point)))
}

// Returns a curve that's as high as the two together, from 0 to 1. It only adds the lines that lead
// at the same time, so it has no more lines than the two have between them.
pub fn add(a: [Line], b: [Line]) -> List<Line> {
  proved require a.size > 0 and b.size > 0
  claim result.size > 0
  claim every point: Fraction {
    if point.is_probability() { peak(result, point) == peak(a, point) + peak(b, point) }
  }

  (first, second) = (leading_stretches(a), leading_stretches(b))
  var sum = List<Line>(), i = 0, k = 0
  while i < first.size and k < second.size {
    invariant stays_under_both(sum, a, b)
    invariant every point: Fraction {
      if point.is_probability() and (is_passed(first, i, point) or is_passed(second, k, point)) {
        reaches_both(sum, a, b, point)
      }
    }

    decreases first.size - i + second.size - k

    proof both_lead(a, first, i, b, second, k)
    proof both_lead(b, second, k, a, first, i)
    sum.push(first[i].line.plus(second[k].line))
    if first[i].to.compare(second[k].to) <= 0 { i += 1 } else { k += 1 }
  }

  sum
}

pub fn scale(curve: [Line], factor: Integer) -> List<Line> {
  proved require factor.value() > 0
  claim result.size == curve.size
  claim every point: Fraction { peak(result, point) == peak(curve, point) * factor.value() } by {
    peak_scales(curve, result, factor.value(), point)
  }

  curve.map(line => Line { start: line.start.mul(factor), slope: line.slope.mul(factor) })
}

fn Line.plus(self, other: Line) -> Line {
  claim every point: Fraction { result.height(point) == @height(point) + other.height(point) }

  Line { start: @start.add(other.start), slope: @slope.add(other.slope) }
}

fn leading_stretches(lines: [Line]) -> List<Stretch> {
  proved require lines.size > 0
  claim are_leaders(result, lines)

  stretches_of(lines, sums.rising_order(lines.map(line => line.slope)))
}
