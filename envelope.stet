// Finds the points from 0 to 1 at which the highest of some straight lines changes.

import big { Integer }
import ./fraction { Fraction }
import ./sums

part stretches, curves, changes, proofs/envelope, proofs/stretches, proofs/curves, proofs/changes

pub data Line { start: Integer, slope: Integer }

// The line's height at a point, times the point's denominator.
pub spec fn Line.height(self, point: Fraction) -> Int {
  @start.value() * point.bottom() + @slope.value() * point.top()
}

pub spec fn is_on_top(lines: [Line], line: Line, point: Fraction) -> Bool {
  every other in lines { other.height(point) <= line.height(point) }
}

// Whether lines with different slopes meet at the top here.
pub spec fn is_turn(lines: [Line], point: Fraction) -> Bool {
  any a in lines {
    any b in lines {
      a.slope.value() < b.slope.value()
        and is_on_top(lines, a, point)
        and is_on_top(lines, b, point)
    }
  }
}

// Whether the line is the flattest of those on top, which makes it lead just before the point.
pub spec fn leads_before(lines: [Line], line: Line, point: Fraction) -> Bool {
  is_on_top(lines, line, point) and every other in lines {
    if is_on_top(lines, other, point) { line.slope.value() <= other.slope.value() }
  }
}

pub spec fn leads_after(lines: [Line], line: Line, point: Fraction) -> Bool {
  is_on_top(lines, line, point) and every other in lines {
    if is_on_top(lines, other, point) { other.slope.value() <= line.slope.value() }
  }
}

// Whether one line is on top at both points, and so all the way between them.
pub spec fn has_one_leader(lines: [Line], early: Fraction, late: Fraction) -> Bool {
  any line in lines {
    is_on_top(lines, line, early) and is_on_top(lines, line, late)
  }
}

// From 0 to 1, the lead only changes at these points.
pub spec fn changes_only_at(lines: [Line], points: [Fraction]) -> Bool {
  opaque
  every early: Fraction {
    every late: Fraction {
      if early.is_probability()
          and late.is_probability()
          and early.is_below(late)
          and fraction.none_between(points, early, late) {
        has_one_leader(lines, early, late)
      }
    }
  }
}

pub spec fn has_every_turn(lines: [Line], points: [Fraction]) -> Bool {
  changes_only_at(lines, points) and every point: Fraction {
    if point.is_probability() and is_turn(lines, point) { point.is_among(points) }
  }
}

// The positions of the lines that are highest at a point, in rising order. The flattest of them
// leads just before the point, and the steepest just after it.
pub data Top { point: Fraction, positions: List<Int>, flattest: Size, steepest: Size }

pub spec fn Top.describes(self, lines: [Line]) -> Bool {
  are_positions(@positions, lines.size)
    and (every i, line in lines { @positions.has(i) == is_on_top(lines, line, @point) })
    and @flattest < lines.size
    and @steepest < lines.size
    and leads_before(lines, lines[@flattest], @point)
    and leads_after(lines, lines[@steepest], @point)
}

// Whether these are some of the positions in a list of this size, in rising order.
pub spec fn are_positions(positions: [Int], size: Int) -> Bool {
  every k, position in positions {
    0 <= position < size and every i in 0..k { positions[i] < position }
  }
}

pub spec fn points_of(tops: [Top]) -> [Fraction] { tops.map(top => top.point) }

// Returns the top at every turn from 0 to 1, in rising order.
pub fn turns(lines: [Line]) -> List<Top> {
  require lines.size > 0
  claim every top in result {
    top.describes(lines) and top.point.is_probability() and is_turn(lines, top.point)
  }

  claim every k in 0..result.size {
    every i in 0..k { result[i].point.is_below(result[k].point) }
  }

  claim has_every_turn(lines, points_of(result))

  order = sums.rising_order(lines.map(line => line.slope))
  stretches = stretches_of(lines, order)
  proof stops_rise(stretches)
  var found = List<Top>()
  for stop in 0..stretches.size + 1 {
    // The turns so far are just those of the earlier stops.
    invariant every top in found {
      top.describes(lines)
        and top.point.is_probability()
        and is_turn(lines, top.point)
        and any k in 0..stop { top.point == stop_at(stretches, k) }
    }

    invariant every k in 0..stop {
      if is_turn(lines, stop_at(stretches, k)) {
        any top in found { top.point == stop_at(stretches, k) }
      }
    }

    top = top_at_stop(lines, order, stretches, stop)
    if lines[top.steepest].is_steeper_than(lines[top.flattest]) { found.push(top) }
  }

  proof turns_are_stops(lines, stretches, points_of(found))
  found
}

// The stops are 0, each point where two stretches meet, and 1. Only the lines whose slopes are
// between those stretches' can be on top there, so each line is looked at just once or twice.
fn top_at_stop(lines: [Line], order: [Int], stretches: [Stretch], stop: Size) -> Top {
  proved require is_by_slope(order, lines) and are_leaders(stretches, lines)
  proved require stop <= stretches.size
  claim result.point == stop_at(stretches, stop) and result.describes(lines)

  // Slopes are whole numbers, so adding 1 takes in the lines with the very same slope.
  first = if stop == 0 { 0 } else { count_flatter(lines, order, stretches[stop - 1].line.slope) }
  end = if stop == stretches.size {
    order.size
  } else {
    count_flatter(lines, order, stretches[stop].line.slope.add_int(1))
  }

  stretch = stretches[min(stop, stretches.size - 1)]
  point = if stop < stretches.size { stretch.from } else { stretch.to }
  prove every k, i in order {
    if is_on_top(lines, lines[i], point) { first <= k < end }
  } by {
    slope_is_between_leaders(lines, stretches, stop, lines[i])
  }

  top_among(lines, order[first..end], stretch.line, point)
}

fn count_flatter(lines: [Line], order: [Int], slope: Integer) -> Size {
  proved require rises_by_slope(order, lines)
  claim result <= order.size
  claim every k, i in order { (k < result) == (lines[i].slope.value() < slope.value()) }

  order.partition_point(i => lines[i].slope.compare(slope) < 0)
}

fn top_among(lines: [Line], candidates: [Int], leader: Line, point: Fraction) -> Top {
  proved require rises_by_slope(candidates, lines)
  proved require lines.has(leader) and is_on_top(lines, leader, point)
  proved require every i, line in lines {
    if is_on_top(lines, line, point) { candidates.has(i) }
  }

  claim result.point == point and result.describes(lines)

  height = leader.height_at(point)
  tied = candidates.filter(i => lines[i].height_at(point).compare(height) == 0)
  prove every i, line in lines { tied.has(i) == is_on_top(lines, line, point) }
  prove rises_by_slope(tied, lines)
  Top { point, positions: tied.sorted(), flattest: tied[0], steepest: tied[tied.size - 1] }
}

fn Line.height_at(self, point: Fraction) -> Integer {
  claim result.value() == @height(point)

  @start.mul(point.denominator).add(@slope.mul(point.numerator))
}

fn Line.is_steeper_than(self, other: Line) -> Bool {
  claim result == (@slope.value() > other.slope.value())

  @slope.compare(other.slope) > 0
}

// Whether these are different lines' positions, with the flattest line's first.
spec fn rises_by_slope(positions: [Int], lines: [Line]) -> Bool {
  (every i in positions { 0 <= i < lines.size }) and every k in 0..positions.size {
    every i in 0..k {
      positions[i] != positions[k]
        and lines[positions[i]].slope.value() <= lines[positions[k]].slope.value()
    }
  }
}

spec fn is_by_slope(order: [Int], lines: [Line]) -> Bool {
  rises_by_slope(order, lines) and every i in 0..lines.size { order.has(i) }
}
