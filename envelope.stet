// Finds the points from 0 to 1 at which the highest of some straight lines changes.

import big { Integer }
import ./fraction { Fraction }
import ./sums

part proofs/envelope

pub data Line { start: Integer, slope: Integer }

// The line's height at a point, times the point's denominator.
pub spec fn Line.height(self, point: Fraction) -> Int {
  @start.value() * point.bottom() + @slope.value() * point.top()
}

pub spec fn is_on_top(lines: [Line], line: Line, point: Fraction) -> Bool {
  every other in lines { other.height(point) <= line.height(point) }
}

// Whether lines with different slopes meet at the top here.
pub spec fn is_turn(lines: [Line], point: Fraction) -> Bool {
  any a in lines {
    any b in lines {
      a.slope.value() < b.slope.value()
        and is_on_top(lines, a, point)
        and is_on_top(lines, b, point)
    }
  }
}

// Whether the line is the flattest of those on top, which makes it lead just before the point.
pub spec fn leads_before(lines: [Line], line: Line, point: Fraction) -> Bool {
  is_on_top(lines, line, point) and every other in lines {
    if is_on_top(lines, other, point) { line.slope.value() <= other.slope.value() }
  }
}

pub spec fn leads_after(lines: [Line], line: Line, point: Fraction) -> Bool {
  is_on_top(lines, line, point) and every other in lines {
    if is_on_top(lines, other, point) { other.slope.value() <= line.slope.value() }
  }
}

// Whether one line is on top at both points, and so all the way between them.
pub spec fn has_one_leader(lines: [Line], early: Fraction, late: Fraction) -> Bool {
  any line in lines {
    is_on_top(lines, line, early) and is_on_top(lines, line, late)
  }
}

// From 0 up to `end`, the lead only changes at these points.
pub spec fn changes_only_at(lines: [Line], points: [Fraction], end: Fraction) -> Bool {
  opaque
  every early: Fraction {
    every late: Fraction {
      if early.top() >= 0
          and early.is_below(late)
          and not end.is_below(late)
          and fraction.none_between(points, early, late) {
        has_one_leader(lines, early, late)
      }
    }
  }
}

pub spec fn has_every_turn(lines: [Line], points: [Fraction]) -> Bool {
  changes_only_at(lines, points, Fraction.from_int(1)) and every point: Fraction {
    if point.is_probability() and is_turn(lines, point) { point.is_among(points) }
  }
}

// The lines that are highest at a point: how high, which they are, and where two of them are. The
// flattest leads just before the point, and the steepest just after it.
pub data Top { height: Integer, is_on_top: List<Bool>, flattest: Size, steepest: Size }

pub spec fn Top.describes(self, lines: [Line], point: Fraction) -> Bool {
  @is_on_top.size == lines.size
    and @flattest < lines.size
    and @steepest < lines.size
    and @is_on_top[@flattest]
    and @is_on_top[@steepest]
    and every i, line in lines {
      line.height(point) <= @height.value()
        and @is_on_top[i] == (line.height(point) == @height.value())
        and if @is_on_top[i] {
          lines[@flattest].slope.value() <= line.slope.value() <= lines[@steepest].slope.value()
        }
    }
}

pub fn top_at(lines: [Line], point: Fraction) -> Top {
  require lines.size > 0
  claim result.describes(lines, point)

  heights = lines.map(line => line.height_at(point))
  height = sums.highest(heights)
  is_on_top = heights.map(each => each.compare(height) == 0)
  first = is_on_top.find(true) else panic("some line is the highest")
  var flattest: Size = first, steepest: Size = first
  for at, line in lines {
    invariant is_on_top[flattest] and is_on_top[steepest]

    if not is_on_top[at] { continue }
    if line.is_steeper_than(lines[steepest]) { steepest = at }
    if lines[flattest].is_steeper_than(line) { flattest = at }
  }

  Top { height, is_on_top, flattest, steepest }
}

// Returns every turn from 0 to 1, in rising order. It follows the leading line until a steeper one
// catches up.
pub fn turns(lines: [Line]) -> List<Fraction> {
  require lines.size > 0
  claim every point in result { point.is_probability() and is_turn(lines, point) }
  claim every k in 1..result.size { result[k - 1].is_below(result[k]) }
  claim has_every_turn(lines, result)

  var found = List<Fraction>(), here = Fraction.from_int(0)
  var top = top_at(lines, here)
  loop {
    invariant here.is_probability() and top.describes(lines, here)
    invariant every point in found { point.is_probability() and is_turn(lines, point) }
    invariant found.size == 0 or found[found.size - 1].is_below(here)

    // Every turn before here has been found.
    invariant every point: Fraction {
      if point.is_probability() and point.is_below(here) and is_turn(lines, point) {
        point.is_among(found)
      }
    }

    // The walk stops only at turns, and the lead hasn't changed between its stops.
    invariant here.top() == 0 or is_turn(lines, here)
    invariant changes_only_at(lines, found, here)
    decreases slope_limit(lines) - lines[top.steepest].slope.value()

    leader = lines[top.steepest]
    spec earlier = found
    if leader.is_steeper_than(lines[top.flattest]) { found.push(copy here) }
    prove every point: Fraction {
      if point.is_probability() and not here.is_below(point) and is_turn(lines, point) {
        point.is_among(found)
      }
    } by {
      turn_is_at_top(lines, top, here, point)
    }

    next = first_catch_up(lines, leader)
    prove every point: Fraction {
      if point.is_probability() and here.is_below(point) and is_turn(lines, point) {
        next is some(meeting) and not point.is_below(meeting)
      }
    } by {
      no_turn_is_skipped(lines, top, here, next, point)
    }

    proof lead_lasts(lines, top, here, next, earlier, found)
    meeting = next else return found
    proof catch_up_is_later(lines, top, here, meeting)
    prove is_turn(lines, meeting)
    here = meeting
    top = top_at(lines, here)
  }
}

// Returns the first point, up to 1, at which a steeper line meets the leader.
fn first_catch_up(lines: [Line], leader: Line) -> Fraction? {
  claim is_first_catch_up(lines, leader, result)

  var first = Fraction.from_int(1), is_found = false
  for at, line in lines {
    invariant is_first_catch_up(lines[..at], leader, if is_found { some(first) } else { none })
    invariant is_found or first.top() == first.bottom() == 1

    if not line.is_steeper_than(leader) { continue }
    if line.height_at(first).compare(leader.height_at(first)) < 0 { continue }
    meeting = fraction.reduce(leader.start.sub(line.start), line.slope.sub(leader.slope))
    prove line.height(meeting) == leader.height(meeting)
    prove not first.is_below(meeting)
    proof fraction.order_is_transitive(first, Fraction.from_int(1), meeting)
    prove every i in 0..at {
      if leader.slope.value() < lines[i].slope.value() {
        lines[i].height(meeting) <= leader.height(meeting)
      }
    } by {
      steeper_gains(leader, lines[i], meeting, first)
    }

    first = meeting
    is_found = true
  }

  if is_found { first } else { none }
}

fn Line.height_at(self, point: Fraction) -> Integer {
  claim result.value() == @height(point)

  @start.mul(point.denominator).add(@slope.mul(point.numerator))
}

fn Line.is_steeper_than(self, other: Line) -> Bool {
  claim result == (@slope.value() > other.slope.value())

  @slope.compare(other.slope) > 0
}

spec fn is_first_catch_up(lines: [Line], leader: Line, first: Fraction?) -> Bool {
  if first is some(point) {
    point.top() <= point.bottom()
      and (any line in lines {
        leader.slope.value() < line.slope.value() and line.height(point) == leader.height(point)
      })
      and every line in lines {
        if leader.slope.value() < line.slope.value() { line.height(point) <= leader.height(point) }
      }
  } else {
    every line in lines {
      if leader.slope.value() < line.slope.value() {
        line.start.value() + line.slope.value() < leader.start.value() + leader.slope.value()
      }
    }
  }
}
