// A curve is some lines, and its height at a point is the highest line's.

part of envelope

// Returns a curve that's as high as the two together, from 0 to 1. It only adds the lines that lead
// at the same time, so it has no more lines than the two have between them.
pub fn add(a: [Line], b: [Line]) -> List<Line> {
  proved require a.size > 0 and b.size > 0

  (first, second) = (leading_stretches(a), leading_stretches(b))
  var sum = List<Line>(), i = 0, k = 0
  while i < first.size and k < second.size {
    decreases first.size - i + second.size - k

    sum.push(first[i].line.plus(second[k].line))
    if first[i].to.compare(second[k].to) <= 0 { i += 1 } else { k += 1 }
  }

  sum
}

pub fn scale(curve: [Line], factor: Integer) -> List<Line> {
  curve.map(line => Line { start: line.start.mul(factor), slope: line.slope.mul(factor) })
}

fn Line.plus(self, other: Line) -> Line {
  Line { start: @start.add(other.start), slope: @slope.add(other.slope) }
}

fn leading_stretches(lines: [Line]) -> List<Stretch> {
  proved require lines.size > 0

  stretches_of(lines, sums.rising_order(lines.map(line => line.slope)))
}
