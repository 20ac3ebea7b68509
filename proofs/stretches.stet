// Lemmas about the stretches over which one line is the highest.

part of envelope

// A line that isn't above another at two points isn't above it between them.
proof fn stays_under(low: Line, high: Line, early: Fraction, point: Fraction, late: Fraction) {
  require not point.is_below(early), not late.is_below(point)
  claim if low.height(early) <= high.height(early) and low.height(late) <= high.height(late) {
    low.height(point) <= high.height(point)
  }

  steeper_gains(low, high, early, point)
  steeper_gains(high, low, point, late)
}

// No stretch ends after a later one starts, since the flatter line leads first.
proof fn ends_before(stretches: [Stretch], earlier: Int, later: Int) {
  require is_chain(stretches), 0 <= earlier < later < stretches.size
  claim not stretches[later].from.is_below(stretches[earlier].to)
  claim stretches[earlier].from.is_below(stretches[later].from)

  (flat, steep) = (stretches[earlier], stretches[later])
  prove flat.covers(steep.line) and steep.covers(flat.line)
  steeper_gains(flat.line, steep.line, steep.from, flat.to)
}

// A steeper line that isn't ahead at 1 is never ahead.
proof fn trails_throughout(stretches: [Stretch], line: Line) {
  require is_chain(stretches), ends_at_one(stretches)

  spec last = stretches[stretches.size - 1]

  require last.line.slope.value() <= line.slope.value()
  require line.height(last.to) <= last.line.height(last.to)

  claim every stretch in stretches { stretch.covers(line) } by {
    prove stretch.covers(last.line)
    steeper_gains(last.line, line, stretch.from, last.to)
    steeper_gains(last.line, line, stretch.to, last.to)
  }
}

// The line is ahead of the stretches at 1, and this is the last one whose start it's behind at.
spec fn passes_in(stretches: [Stretch], line: Line, at: Int) -> Bool {
  is_chain(stretches)
    and ends_at_one(stretches)
    and 0 <= at < stretches.size
    and (every stretch in stretches { stretch.line.slope.value() <= line.slope.value() })
    and stretches[stretches.size - 1].line.height(Fraction.from_int(1))
      < line.height(Fraction.from_int(1))
    and stretches[at].starts_above(line)
    and every k in at + 1..stretches.size { not stretches[k].starts_above(line) }
}

proof fn is_passed_within(stretches: [Stretch], line: Line, at: Int) {
  require passes_in(stretches, line, at)

  spec passed = stretches[at]
  claim passed.line.height(passed.to) <= line.height(passed.to)
  claim passed.line.slope.value() < line.slope.value()

  if at + 1 < stretches.size { prove stretches[at + 1].covers(passed.line) }
  steeper_gains(line, passed.line, passed.from, passed.to)
}

proof fn overtakes(before: [Stretch], line: Line, at: Int, meeting: Fraction, after: [Stretch]) {
  require passes_in(before, line, at), before[at].line.height(meeting) == line.height(meeting)
  require after.size == at + 2, every k in 0..at { after[k] == before[k] }
  require after[at] == Stretch { ..before[at], to: meeting }
  require after[at + 1] == Stretch { line, from: meeting, to: Fraction.from_int(1) }
  claim is_chain(after) and covers(after, line)
  claim every other: Line {
    if covers(before, other) { covers(after, other) }
  }

  (passed, last, one) = (before[at], before[before.size - 1], Fraction.from_int(1))
  is_passed_within(before, line, at)
  prove last.covers(passed.line)
  meets_within(passed, line, meeting)
  prove every other: Line {
    if covers(before, other) { covers(after, other) }
  } by {
    prove passed.covers(other) and last.covers(other)
    stays_under(other, passed.line, passed.from, meeting, passed.to)
  }

  prove every k in 0..at { before[k].covers(line) } by {
    ends_before(before, k, at)
    steeper_gains(passed.line, line, before[k].from, passed.from)
    steeper_gains(passed.line, line, before[k].to, passed.from)
  }

  prove covers(after, line)
  prove every k in 0..=at { covers(after, before[k].line) }
}

proof fn meets_within(passed: Stretch, line: Line, meeting: Fraction) {
  require passed.from.is_probability(), passed.to.is_probability()
  require passed.line.slope.value() < line.slope.value()
  require line.height(passed.from) < passed.line.height(passed.from)
  require passed.line.height(meeting) == line.height(meeting)
  require passed.line.height(passed.to) <= line.height(passed.to)
  require passed.line.height(Fraction.from_int(1)) < line.height(Fraction.from_int(1))
  claim passed.from.is_below(meeting) and not passed.to.is_below(meeting)
  claim meeting.is_below(Fraction.from_int(1)) and meeting.is_probability()

  steeper_gains(passed.line, line, meeting, passed.from)
  steeper_gains(passed.line, line, passed.to, meeting)
  steeper_gains(passed.line, line, Fraction.from_int(1), meeting)
}

// A line that isn't behind the stretches at 0 or at 1 covers whatever they did.
proof fn leads_throughout(before: [Stretch], whole: Stretch) {
  require is_chain(before), ends_at_one(before)
  require whole.from == Fraction.from_int(0), whole.to == Fraction.from_int(1)
  require before[0].line.height(before[0].from) <= whole.line.height(before[0].from)
  require before[before.size - 1].line.height(whole.to) <= whole.line.height(whole.to)
  claim every other: Line {
    if covers(before, other) { whole.covers(other) }
  } by {
    whole.from.equals_by_value(before[0].from)
  }
}

proof fn stops_rise(stretches: [Stretch]) {
  require is_chain(stretches), ends_at_one(stretches)
  claim every k in 0..=stretches.size {
    every i in 0..k { stop_at(stretches, i).is_below(stop_at(stretches, k)) }
  } by {
    if k < stretches.size {
      ends_before(stretches, i, k)
    } else {
      prove stretches[i].from.is_below(stretches[i].to) and stretches[i].to.is_probability()
    }
  }
}

proof fn slope_is_between_leaders(lines: [Line], stretches: [Stretch], stop: Int, line: Line) {
  require are_leaders(stretches, lines), 0 <= stop <= stretches.size, lines.has(line)
  require is_on_top(lines, line, stop_at(stretches, stop))
  claim stop == 0 or stretches[stop - 1].line.slope.value() <= line.slope.value()
  claim stop == stretches.size or line.slope.value() <= stretches[stop].line.slope.value()

  if stop > 0 {
    earlier = stretches[stop - 1]
    shares_lead(lines, earlier.line, earlier.from, earlier.to)
  }

  if stop < stretches.size {
    later = stretches[stop]
    shares_lead(lines, later.line, later.from, later.to)
  }
}

// Returns the last of the first `count` stretches that doesn't start after the point.
spec fn stretch_at(stretches: [Stretch], point: Fraction, count: Int) -> Int {
  require 0 < count <= stretches.size
  claim 0 <= result < count
  claim result == 0 or not point.is_below(stretches[result].from)
  claim result + 1 == count or point.is_below(stretches[result + 1].from)

  if count == 1 or not point.is_below(stretches[count - 1].from) { return count - 1 }
  stretch_at(stretches, point, count - 1)
}

proof fn leads_within(lines: [Line], stretch: Stretch, point: Fraction) {
  require is_on_top(lines, stretch.line, stretch.from), is_on_top(lines, stretch.line, stretch.to)
  require not point.is_below(stretch.from), not stretch.to.is_below(point)
  claim every line in lines { line.height(point) <= stretch.line.height(point) } by {
    stays_under(line, stretch.line, stretch.from, point, stretch.to)
  }
}

// Every turn is at a stop, and every stop between 0 and 1 is a turn.
proof fn turns_are_stops(lines: [Line], stretches: [Stretch], points: [Fraction]) {
  require are_leaders(stretches, lines)
  require every stop in 0..=stretches.size {
    if is_turn(lines, stop_at(stretches, stop)) { points.has(stop_at(stretches, stop)) }
  }

  claim has_every_turn(lines, points)

  prove every point: Fraction {
    if point.is_probability() and is_turn(lines, point) { point.is_among(points) }
  } by {
    at = stretch_at(stretches, point, stretches.size)
    turn_is_at_an_end(lines, stretches[at], point)
    prove point == stop_at(stretches, at) or point == stop_at(stretches, at + 1)
  }

  prove every early: Fraction {
    every late: Fraction {
      if early.is_probability()
          and late.is_probability()
          and early.is_below(late)
          and fraction.none_between(points, early, late) {
        has_one_leader(lines, early, late)
      }
    }
  } by {
    at = stretch_at(stretches, early, stretches.size)
    if at + 1 < stretches.size { prove points.has(stretches[at].to) }

    fraction.order_is_transitive(stretches[at].from, early, late)
    leads_within(lines, stretches[at], early)
    leads_within(lines, stretches[at], late)
  }
}

proof fn turn_is_at_an_end(lines: [Line], stretch: Stretch, point: Fraction) {
  require lines.has(stretch.line), is_turn(lines, point)
  require is_on_top(lines, stretch.line, stretch.from), is_on_top(lines, stretch.line, stretch.to)
  require not point.is_below(stretch.from), not stretch.to.is_below(point)
  claim point == stretch.from or point == stretch.to

  point.equals_by_value(stretch.from)
  point.equals_by_value(stretch.to)
  leads_within(lines, stretch, point)
  if stretch.from.is_below(point) and point.is_below(stretch.to) {
    shares_lead(lines, stretch.line, stretch.from, point)
    shares_lead(lines, stretch.line, point, stretch.to)
  }
}
