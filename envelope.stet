// Finds the points from 0 to 1 at which the highest of some straight lines changes.

import big { Integer }
import ./fraction { Fraction }
import ./sums

pub data Line { start: Integer, slope: Integer }

// The line's height at a point, times the point's denominator.
pub spec fn Line.height(self, point: Fraction) -> Int {
  @start.value() * point.bottom() + @slope.value() * point.top()
}

pub spec fn is_on_top(lines: [Line], line: Line, point: Fraction) -> Bool {
  every other in lines { other.height(point) <= line.height(point) }
}

// Whether lines with different slopes meet at the top here.
pub spec fn is_turn(lines: [Line], point: Fraction) -> Bool {
  any a in lines {
    any b in lines {
      a.slope.value() < b.slope.value()
        and is_on_top(lines, a, point)
        and is_on_top(lines, b, point)
    }
  }
}

// The lines that are highest at a point: how high, which they are, and where two of them are. The
// flattest leads just before the point, and the steepest just after it.
pub data Top { height: Integer, is_on_top: List<Bool>, flattest: Size, steepest: Size }

pub spec fn Top.describes(self, lines: [Line], point: Fraction) -> Bool {
  @is_on_top.size == lines.size
    and @flattest < lines.size
    and @steepest < lines.size
    and @is_on_top[@flattest]
    and @is_on_top[@steepest]
    and every i, line in lines {
      line.height(point) <= @height.value()
        and @is_on_top[i] == (line.height(point) == @height.value())
        and if @is_on_top[i] {
          lines[@flattest].slope.value() <= line.slope.value() <= lines[@steepest].slope.value()
        }
    }
}

pub fn top_at(lines: [Line], point: Fraction) -> Top {
  require lines.size > 0
  claim result.describes(lines, point)

  heights = lines.map(line => line.height_at(point))
  height = sums.highest(heights)
  is_on_top = heights.map(each => each.compare(height) == 0)
  first = is_on_top.find(true) else panic("some line is the highest")
  var flattest: Size = first, steepest: Size = first
  for at, line in lines {
    invariant is_on_top[flattest] and is_on_top[steepest]

    if not is_on_top[at] { continue }
    if line.is_steeper_than(lines[steepest]) { steepest = at }
    if lines[flattest].is_steeper_than(line) { flattest = at }
  }

  Top { height, is_on_top, flattest, steepest }
}

// Returns every turn from 0 to 1, in rising order. It follows the leading line until a steeper one
// catches up.
pub fn turns(lines: [Line]) -> List<Fraction> {
  require lines.size > 0
  claim every point in result { point.is_probability() and is_turn(lines, point) }
  claim every k in 1..result.size { result[k - 1].is_below(result[k]) }
  claim every point: Fraction {
    if point.is_probability() and is_turn(lines, point) { point.is_among(result) }
  }

  var found = List<Fraction>(), here = Fraction.from_int(0)
  var top = top_at(lines, here)
  loop {
    invariant here.is_probability() and top.describes(lines, here)
    invariant every point in found { point.is_probability() and is_turn(lines, point) }
    invariant found.size == 0 or found[found.size - 1].is_below(here)

    // Every turn before here has been found.
    invariant every point: Fraction {
      if point.is_probability() and point.is_below(here) and is_turn(lines, point) {
        point.is_among(found)
      }
    }

    decreases slope_limit(lines) - lines[top.steepest].slope.value()

    leader = lines[top.steepest]
    if leader.is_steeper_than(lines[top.flattest]) { found.push(copy here) }
    prove every point: Fraction {
      if point.is_probability() and not here.is_below(point) and is_turn(lines, point) {
        point.is_among(found)
      }
    } by {
      turn_is_at_top(lines, top, here, point)
    }

    next = first_catch_up(lines, leader)
    prove every point: Fraction {
      if point.is_probability() and here.is_below(point) and is_turn(lines, point) {
        next is some(meeting) and not point.is_below(meeting)
      }
    } by {
      no_turn_is_skipped(lines, top, here, next, point)
    }

    meeting = next else return found
    proof catch_up_is_later(lines, top, here, meeting)
    if found.size > 0 {
      proof fraction.order_is_transitive(found[found.size - 1], here, meeting)
    }

    here = meeting
    top = top_at(lines, here)
  }
}

// Returns the first point, up to 1, at which a steeper line meets the leader.
fn first_catch_up(lines: [Line], leader: Line) -> Fraction? {
  claim is_first_catch_up(lines, leader, result)

  var first = Fraction.from_int(1), is_found = false
  for at, line in lines {
    invariant is_first_catch_up(lines[..at], leader, if is_found { some(first) } else { none })
    invariant is_found or first.top() == first.bottom() == 1

    if not line.is_steeper_than(leader) { continue }
    if line.height_at(first).compare(leader.height_at(first)) < 0 { continue }
    meeting = fraction.reduce(leader.start.sub(line.start), line.slope.sub(leader.slope))
    prove line.height(meeting) == leader.height(meeting)
    prove not first.is_below(meeting)
    proof fraction.order_is_transitive(first, Fraction.from_int(1), meeting)
    prove every i in 0..at {
      if leader.slope.value() < lines[i].slope.value() {
        lines[i].height(meeting) <= leader.height(meeting)
      }
    } by {
      steeper_gains(leader, lines[i], meeting, first)
    }

    first = meeting
    is_found = true
  }

  if is_found { first } else { none }
}

fn Line.height_at(self, point: Fraction) -> Integer {
  claim result.value() == @height(point)

  @start.mul(point.denominator).add(@slope.mul(point.numerator))
}

fn Line.is_steeper_than(self, other: Line) -> Bool {
  claim result == (@slope.value() > other.slope.value())

  @slope.compare(other.slope) > 0
}

spec fn is_first_catch_up(lines: [Line], leader: Line, first: Fraction?) -> Bool {
  if first is some(point) {
    point.top() <= point.bottom()
      and (any line in lines {
        leader.slope.value() < line.slope.value() and line.height(point) == leader.height(point)
      })
      and every line in lines {
        if leader.slope.value() < line.slope.value() { line.height(point) <= leader.height(point) }
      }
  } else {
    every line in lines {
      if leader.slope.value() < line.slope.value() {
        line.start.value() + line.slope.value() < leader.start.value() + leader.slope.value()
      }
    }
  }
}

// From one point to a later one, the steeper of two lines never loses ground.
proof fn steeper_gains(flat: Line, steep: Line, early: Fraction, late: Fraction) {
  spec applies = flat.slope.value() <= steep.slope.value() and not late.is_below(early)
  claim if applies and flat.height(early) <= steep.height(early) {
    flat.height(late) <= steep.height(late)
  }

  claim if applies and flat.height(early) < steep.height(early) {
    flat.height(late) < steep.height(late)
  }

  claim if flat.slope.value() < steep.slope.value()
      and early.is_below(late)
      and flat.height(early) <= steep.height(early) {
    flat.height(late) < steep.height(late)
  }

  rise = steep.slope.value() - flat.slope.value()
  run = late.top() * early.bottom() - early.top() * late.bottom()
  (lead_before, lead_after) =
    (steep.height(early) - flat.height(early), steep.height(late) - flat.height(late))

  // The steeper line's lead grows by the difference in slope times the distance.
  prove lead_after * early.bottom() == lead_before * late.bottom() + rise * run
  scaling_keeps_order(0, lead_before, late.bottom())
  scaling_keeps_order(0, lead_after, early.bottom())
  if rise >= 0 { scaling_keeps_order(0, run, rise) }
}

proof fn turn_is_at_top(lines: [Line], top: Top, here: Fraction, point: Fraction) {
  require top.describes(lines, here)
  claim if not point.is_below(here) and not here.is_below(point) and is_turn(lines, point) {
    lines[top.flattest].slope.value() < lines[top.steepest].slope.value()
  } by {
    prove every i, line in lines {
      if is_on_top(lines, line, point) { top.is_on_top[i] }
    } by {
      steeper_gains(lines[top.steepest], line, point, here)
      steeper_gains(line, lines[top.steepest], here, point)
    }
  }
}

// Until a steeper line catches up, only lines with the leader's slope are on top.
proof fn no_turn_is_skipped(
  lines: [Line],
  top: Top,
  here: Fraction,
  next: Fraction?,
  point: Fraction,
) {
  require top.describes(lines, here), is_first_catch_up(lines, lines[top.steepest], next)
  claim if point.is_probability()
      and here.is_below(point)
      and (if next is some(meeting) { point.is_below(meeting) }) {
    not is_turn(lines, point)
  } by {
    leader = lines[top.steepest]
    prove every line in lines {
      line.slope.value() == leader.slope.value() or line.height(point) < leader.height(point)
    } by {
      steeper_gains(line, leader, here, point)
      steeper_gains(leader, line, point, next else Fraction.from_int(1))
    }
  }
}

proof fn catch_up_is_later(lines: [Line], top: Top, here: Fraction, meeting: Fraction) {
  require top.describes(lines, here), is_first_catch_up(lines, lines[top.steepest], meeting)
  require here.is_probability()
  claim here.is_below(meeting) and meeting.is_probability()
  claim is_on_top(lines, lines[top.steepest], meeting)

  leader = lines[top.steepest]
  prove every line in lines {
    if leader.slope.value() < line.slope.value()
        and line.height(meeting) == leader.height(meeting) {
      here.is_below(meeting)
    }
  } by {
    steeper_gains(leader, line, meeting, here)
  }

  prove every line in lines { line.height(meeting) <= leader.height(meeting) } by {
    steeper_gains(line, leader, here, meeting)
  }
}

spec fn slope_limit(lines: [Line]) -> Int {
  claim every line in lines { line.slope.value() <= result }

  last = lines.last() else return 0
  max(slope_limit(lines[..lines.size - 1]), last.slope.value())
}
