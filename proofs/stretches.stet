// Lemmas about the stretches over which one ramp is the highest.

part of envelope

// A ramp that isn't above another at two points isn't above it between them.
proof fn stays_under(low: Ramp, high: Ramp, early: Fraction, point: Fraction, late: Fraction) {
  require not point.is_below(early), not late.is_below(point)
  claim if low.height(early) <= high.height(early) and low.height(late) <= high.height(late) {
    low.height(point) <= high.height(point)
  }

  steeper_gains(low, high, early, point)
  steeper_gains(high, low, point, late)
}

// No stretch ends after a later one starts, since the flatter ramp leads first.
proof fn ends_before(stretches: [Stretch], earlier: Int, later: Int) {
  require is_chain(stretches), 0 <= earlier < later < stretches.size
  claim not stretches[later].from.is_below(stretches[earlier].to)
  claim stretches[earlier].from.is_below(stretches[later].from)

  (flat, steep) = (stretches[earlier], stretches[later])
  prove flat.covers(steep.ramp) and steep.covers(flat.ramp)
  steeper_gains(flat.ramp, steep.ramp, steep.from, flat.to)
}

// A steeper ramp that isn't ahead at 1 is never ahead.
proof fn trails_throughout(stretches: [Stretch], ramp: Ramp) {
  require is_chain(stretches), ends_at_one(stretches)

  spec last = stretches[stretches.size - 1]

  require last.ramp.slope.value() <= ramp.slope.value()
  require ramp.height(last.to) <= last.ramp.height(last.to)

  claim every stretch in stretches { stretch.covers(ramp) } by {
    prove stretch.covers(last.ramp)
    steeper_gains(last.ramp, ramp, stretch.from, last.to)
    steeper_gains(last.ramp, ramp, stretch.to, last.to)
  }
}

// The ramp is ahead of the stretches at 1, and this is the last one whose start it's behind at.
spec fn passes_in(stretches: [Stretch], ramp: Ramp, at: Int) -> Bool {
  is_chain(stretches)
    and ends_at_one(stretches)
    and 0 <= at < stretches.size
    and (every stretch in stretches { stretch.ramp.slope.value() <= ramp.slope.value() })
    and stretches[stretches.size - 1].ramp.height(Fraction.from_int(1))
      < ramp.height(Fraction.from_int(1))
    and stretches[at].starts_above(ramp)
    and every k in at + 1..stretches.size { not stretches[k].starts_above(ramp) }
}

proof fn is_passed_within(stretches: [Stretch], ramp: Ramp, at: Int) {
  require passes_in(stretches, ramp, at)

  spec passed = stretches[at]
  claim passed.ramp.height(passed.to) <= ramp.height(passed.to)
  claim passed.ramp.slope.value() < ramp.slope.value()

  if at + 1 < stretches.size { prove stretches[at + 1].covers(passed.ramp) }
  steeper_gains(ramp, passed.ramp, passed.from, passed.to)
}

proof fn overtakes(before: [Stretch], ramp: Ramp, at: Int, meeting: Fraction, after: [Stretch]) {
  require passes_in(before, ramp, at), before[at].ramp.height(meeting) == ramp.height(meeting)
  require after.size == at + 2, every k in 0..at { after[k] == before[k] }
  require after[at] == Stretch { ..before[at], to: meeting }
  require after[at + 1] == Stretch { ramp, from: meeting, to: Fraction.from_int(1) }
  claim is_chain(after) and covers(after, ramp)
  claim every other: Ramp {
    if covers(before, other) { covers(after, other) }
  }

  (passed, last, one) = (before[at], before[before.size - 1], Fraction.from_int(1))
  is_passed_within(before, ramp, at)
  prove last.covers(passed.ramp)
  meets_within(passed, ramp, meeting)
  prove every other: Ramp {
    if covers(before, other) { covers(after, other) }
  } by {
    prove passed.covers(other) and last.covers(other)
    stays_under(other, passed.ramp, passed.from, meeting, passed.to)
  }

  prove every k in 0..at { before[k].covers(ramp) } by {
    ends_before(before, k, at)
    steeper_gains(passed.ramp, ramp, before[k].from, passed.from)
    steeper_gains(passed.ramp, ramp, before[k].to, passed.from)
  }

  prove covers(after, ramp)
  prove every k in 0..=at { covers(after, before[k].ramp) }
}

proof fn meets_within(passed: Stretch, ramp: Ramp, meeting: Fraction) {
  require passed.from.is_probability(), passed.to.is_probability()
  require passed.ramp.slope.value() < ramp.slope.value()
  require ramp.height(passed.from) < passed.ramp.height(passed.from)
  require passed.ramp.height(meeting) == ramp.height(meeting)
  require passed.ramp.height(passed.to) <= ramp.height(passed.to)
  require passed.ramp.height(Fraction.from_int(1)) < ramp.height(Fraction.from_int(1))
  claim passed.from.is_below(meeting) and not passed.to.is_below(meeting)
  claim meeting.is_below(Fraction.from_int(1)) and meeting.is_probability()

  steeper_gains(passed.ramp, ramp, meeting, passed.from)
  steeper_gains(passed.ramp, ramp, passed.to, meeting)
  steeper_gains(passed.ramp, ramp, Fraction.from_int(1), meeting)
}

// A ramp that isn't behind the stretches at 0 or at 1 covers whatever they did.
proof fn leads_throughout(before: [Stretch], whole: Stretch) {
  require is_chain(before), ends_at_one(before)
  require whole.from == Fraction.from_int(0), whole.to == Fraction.from_int(1)
  require before[0].ramp.height(before[0].from) <= whole.ramp.height(before[0].from)
  require before[before.size - 1].ramp.height(whole.to) <= whole.ramp.height(whole.to)
  claim every other: Ramp {
    if covers(before, other) { whole.covers(other) }
  } by {
    whole.from.equals_by_value(before[0].from)
  }
}

proof fn stops_rise(stretches: [Stretch]) {
  require is_chain(stretches), ends_at_one(stretches)
  claim every k in 0..=stretches.size {
    every i in 0..k { stop_at(stretches, i).is_below(stop_at(stretches, k)) }
  } by {
    if k < stretches.size {
      ends_before(stretches, i, k)
    } else {
      prove stretches[i].from.is_below(stretches[i].to) and stretches[i].to.is_probability()
    }
  }
}

proof fn slope_is_between_leaders(ramps: [Ramp], stretches: [Stretch], stop: Int, ramp: Ramp) {
  require are_leaders(stretches, ramps), 0 <= stop <= stretches.size, ramps.has(ramp)
  require is_on_top(ramps, ramp, stop_at(stretches, stop))
  claim stop == 0 or stretches[stop - 1].ramp.slope.value() <= ramp.slope.value()
  claim stop == stretches.size or ramp.slope.value() <= stretches[stop].ramp.slope.value()

  if stop > 0 {
    earlier = stretches[stop - 1]
    shares_lead(ramps, earlier.ramp, earlier.from, earlier.to)
  }

  if stop < stretches.size {
    later = stretches[stop]
    shares_lead(ramps, later.ramp, later.from, later.to)
  }
}

// Returns the last of the first `count` stretches that doesn't start after the point.
spec fn stretch_at(stretches: [Stretch], point: Fraction, count: Int) -> Int {
  require 0 < count <= stretches.size
  claim 0 <= result < count
  claim result == 0 or not point.is_below(stretches[result].from)
  claim result + 1 == count or point.is_below(stretches[result + 1].from)

  if count == 1 or not point.is_below(stretches[count - 1].from) { return count - 1 }
  stretch_at(stretches, point, count - 1)
}

proof fn leads_within(ramps: [Ramp], stretch: Stretch, point: Fraction) {
  require is_on_top(ramps, stretch.ramp, stretch.from), is_on_top(ramps, stretch.ramp, stretch.to)
  require not point.is_below(stretch.from), not stretch.to.is_below(point)
  claim every ramp in ramps { ramp.height(point) <= stretch.ramp.height(point) } by {
    stays_under(ramp, stretch.ramp, stretch.from, point, stretch.to)
  }
}

// Every turn is at a stop, and every stop between 0 and 1 is a turn.
proof fn turns_are_stops(ramps: [Ramp], stretches: [Stretch], points: [Fraction]) {
  require are_leaders(stretches, ramps)
  require every stop in 0..=stretches.size {
    if is_turn(ramps, stop_at(stretches, stop)) { points.has(stop_at(stretches, stop)) }
  }

  claim has_every_turn(ramps, points)

  prove every point: Fraction {
    if point.is_probability() and is_turn(ramps, point) { point.is_among(points) }
  } by {
    at = stretch_at(stretches, point, stretches.size)
    turn_is_at_an_end(ramps, stretches[at], point)
    prove point == stop_at(stretches, at) or point == stop_at(stretches, at + 1)
  }

  prove every early: Fraction {
    every late: Fraction {
      if early.is_probability()
          and late.is_probability()
          and early.is_below(late)
          and fraction.none_between(points, early, late) {
        has_one_leader(ramps, early, late)
      }
    }
  } by {
    at = stretch_at(stretches, early, stretches.size)
    if at + 1 < stretches.size { prove points.has(stretches[at].to) }

    fraction.order_is_transitive(stretches[at].from, early, late)
    leads_within(ramps, stretches[at], early)
    leads_within(ramps, stretches[at], late)
  }
}

proof fn turn_is_at_an_end(ramps: [Ramp], stretch: Stretch, point: Fraction) {
  require ramps.has(stretch.ramp), is_turn(ramps, point)
  require is_on_top(ramps, stretch.ramp, stretch.from), is_on_top(ramps, stretch.ramp, stretch.to)
  require not point.is_below(stretch.from), not stretch.to.is_below(point)
  claim point == stretch.from or point == stretch.to

  point.equals_by_value(stretch.from)
  point.equals_by_value(stretch.to)
  leads_within(ramps, stretch, point)
  if stretch.from.is_below(point) and point.is_below(stretch.to) {
    shares_lead(ramps, stretch.ramp, stretch.from, point)
    shares_lead(ramps, stretch.ramp, point, stretch.to)
  }
}
