// Splits the way from 0 to 1 into stretches, over each of which one line is the highest.

part of envelope

data Stretch { line: Line, from: Fraction, to: Fraction }

// Adds the lines from the flattest to the steepest. Each adds at most one stretch, and a stretch is
// only dropped once, so the work grows no faster than the number of lines.
fn stretches_of(lines: [Line], order: [Int]) -> List<Stretch> {
  proved require lines.size > 0 and is_by_slope(order, lines)
  claim are_leaders(result, lines)

  var stretches: List<Stretch> = [
    Stretch { line: lines[order[0]], from: Fraction.from_int(0), to: Fraction.from_int(1) },
  ]

  for at in 1..order.size {
    invariant is_chain(stretches) and ends_at_one(stretches)
    invariant every k in 0..at { covers(stretches, lines[order[k]]) }
    invariant every stretch in stretches {
      lines.has(stretch.line) and stretch.line.slope.value() <= lines[order[at - 1]].slope.value()
    }

    add_steepest(edit stretches, lines[order[at]])
  }

  prove every i, line in lines { covers(stretches, line) } by { prove order.has(i) }

  stretches
}

// A line that's at least as steep as the others takes the lead from some point up to 1, or never.
fn add_steepest(edit stretches: List<Stretch>, line: Line) {
  proved require is_chain(stretches) and ends_at_one(stretches)
  proved require every stretch in stretches { stretch.line.slope.value() <= line.slope.value() }
  claim is_chain(stretches) and ends_at_one(stretches) and covers(stretches, line)
  claim every other: Line {
    if covers(old stretches, other) { covers(stretches, other) }
  }

  claim every stretch in stretches {
    stretch.line == line or any earlier in old stretches { earlier.line == stretch.line }
  }

  one = Fraction.from_int(1)
  if not stretches[stretches.size - 1].line.is_behind(line, one) {
    proof trails_throughout(stretches, line)
    return
  }

  spec before = stretches
  if last_starting_above(stretches, line) is some(at) {
    proof is_passed_within(stretches, line, at)
    meeting = stretches[at].line.meeting_with(line)
    stretches.truncate(at + 1)
    stretches[at].to = meeting
    stretches.push(Stretch { line, from: meeting, to: one })
    proof overtakes(before, line, at, stretches[at].to, stretches)
  } else {
    stretches = [Stretch { line, from: Fraction.from_int(0), to: one }]
    proof leads_throughout(before, stretches[0])
  }
}

// Searches from the end, so it passes over only the stretches that the line will replace.
fn last_starting_above(stretches: [Stretch], line: Line) -> Size? {
  claim if result is some(at) { at < stretches.size and stretches[at].starts_above(line) }
  claim every k, stretch in stretches {
    if stretch.starts_above(line) { result is some(at) and k <= at }
  }

  for at, stretch in reverse stretches {
    if line.is_behind(stretch.line, stretch.from) { return at }
  }

  none
}

fn Line.is_behind(self, other: Line, point: Fraction) -> Bool {
  claim result == (@height(point) < other.height(point))

  @height_at(point).compare(other.height_at(point)) < 0
}

fn Line.meeting_with(self, steeper: Line) -> Fraction {
  proved require @slope.value() < steeper.slope.value()
  claim @height(result) == steeper.height(result)

  fraction.reduce(@start.sub(steeper.start), steeper.slope.sub(@slope))
}

// The stretches run from 0 to 1, and each one's line is one of the lines and on top all along it.
spec fn are_leaders(stretches: [Stretch], lines: [Line]) -> Bool {
  is_chain(stretches) and ends_at_one(stretches) and every stretch in stretches {
    lines.has(stretch.line)
      and is_on_top(lines, stretch.line, stretch.from)
      and is_on_top(lines, stretch.line, stretch.to)
  }
}

// The stretches follow each other from 0, each is steeper than those before it, and none of their
// lines rises above them.
spec fn is_chain(stretches: [Stretch]) -> Bool {
  stretches.size > 0 and stretches[0].from.top() == 0 and every k, stretch in stretches {
    stretch.from.is_below(stretch.to)
      and stretch.from.is_probability()
      and stretch.to.is_probability()
      and (k == 0 or stretches[k - 1].to == stretch.from)
      and (every i in 0..k { stretches[i].line.slope.value() < stretch.line.slope.value() })
      and covers(stretches, stretch.line)
  }
}

spec fn ends_at_one(stretches: [Stretch]) -> Bool {
  stretches.size > 0 and stretches[stretches.size - 1].to == Fraction.from_int(1)
}

// Whether the line never rises above the stretches.
spec fn covers(stretches: [Stretch], line: Line) -> Bool {
  every stretch in stretches { stretch.covers(line) }
}

spec fn Stretch.starts_above(self, line: Line) -> Bool { line.height(@from) < @line.height(@from) }

spec fn Stretch.covers(self, line: Line) -> Bool {
  line.height(@from) <= @line.height(@from) and line.height(@to) <= @line.height(@to)
}

// The stops are the points at which a stretch starts or ends.
spec fn stop_at(stretches: [Stretch], stop: Int) -> Fraction {
  if 0 <= stop < stretches.size { stretches[stop].from } else { Fraction.from_int(1) }
}
