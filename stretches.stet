// Splits the way from 0 to 1 into stretches, over each of which one ramp is the highest.

part of envelope

data Stretch { ramp: Ramp, from: Fraction, to: Fraction }

// Adds the ramps from the flattest to the steepest. Each adds at most one stretch, and a stretch is
// only dropped once, so the work grows no faster than the number of ramps.
fn stretches_of(ramps: [Ramp], order: [Int]) -> List<Stretch> {
  proved require ramps.size > 0 and is_by_slope(order, ramps)
  claim are_leaders(result, ramps)

  var stretches: List<Stretch> = [
    Stretch { ramp: ramps[order[0]], from: Fraction.from_int(0), to: Fraction.from_int(1) },
  ]

  for at in 1..order.size {
    invariant is_chain(stretches) and ends_at_one(stretches)
    invariant every k in 0..at { covers(stretches, ramps[order[k]]) }
    invariant every stretch in stretches {
      ramps.has(stretch.ramp) and stretch.ramp.slope.value() <= ramps[order[at - 1]].slope.value()
    }

    add_steepest(edit stretches, ramps[order[at]])
  }

  prove every i, ramp in ramps { covers(stretches, ramp) } by { prove order.has(i) }

  stretches
}

// A ramp that's at least as steep as the others takes the lead from some point up to 1, or never.
fn add_steepest(edit stretches: List<Stretch>, ramp: Ramp) {
  proved require is_chain(stretches) and ends_at_one(stretches)
  proved require every stretch in stretches { stretch.ramp.slope.value() <= ramp.slope.value() }
  claim is_chain(stretches) and ends_at_one(stretches) and covers(stretches, ramp)
  claim every other: Ramp {
    if covers(old stretches, other) { covers(stretches, other) }
  }

  claim every stretch in stretches {
    stretch.ramp == ramp or any earlier in old stretches { earlier.ramp == stretch.ramp }
  }

  one = Fraction.from_int(1)
  if not stretches[stretches.size - 1].ramp.is_behind(ramp, one) {
    proof trails_throughout(stretches, ramp)
    return
  }

  spec before = stretches
  if last_starting_above(stretches, ramp) is some(at) {
    proof is_passed_within(stretches, ramp, at)
    meeting = stretches[at].ramp.meeting_with(ramp)
    stretches.truncate(at + 1)
    stretches[at].to = meeting
    stretches.push(Stretch { ramp, from: meeting, to: one })
    proof overtakes(before, ramp, at, stretches[at].to, stretches)
  } else {
    stretches = [Stretch { ramp, from: Fraction.from_int(0), to: one }]
    proof leads_throughout(before, stretches[0])
  }
}

// Searches from the end, so it passes over only the stretches that the ramp will replace.
fn last_starting_above(stretches: [Stretch], ramp: Ramp) -> Size? {
  claim if result is some(at) { at < stretches.size and stretches[at].starts_above(ramp) }
  claim every k, stretch in stretches {
    if stretch.starts_above(ramp) { result is some(at) and k <= at }
  }

  for at, stretch in reverse stretches {
    if ramp.is_behind(stretch.ramp, stretch.from) { return at }
  }

  none
}

fn Ramp.is_behind(self, other: Ramp, point: Fraction) -> Bool {
  claim result == (@height(point) < other.height(point))

  @height_at(point).compare(other.height_at(point)) < 0
}

fn Ramp.meeting_with(self, steeper: Ramp) -> Fraction {
  proved require @slope.value() < steeper.slope.value()
  claim @height(result) == steeper.height(result)

  fraction.reduce(@start.sub(steeper.start), steeper.slope.sub(@slope))
}

// The stretches run from 0 to 1, and each one's ramp is one of the ramps and on top all along it.
spec fn are_leaders(stretches: [Stretch], ramps: [Ramp]) -> Bool {
  is_chain(stretches) and ends_at_one(stretches) and every stretch in stretches {
    ramps.has(stretch.ramp)
      and is_on_top(ramps, stretch.ramp, stretch.from)
      and is_on_top(ramps, stretch.ramp, stretch.to)
  }
}

// The stretches follow each other from 0, each is steeper than those before it, and none of their
// ramps rises above them.
spec fn is_chain(stretches: [Stretch]) -> Bool {
  stretches.size > 0 and stretches[0].from.top() == 0 and every k, stretch in stretches {
    stretch.from.is_below(stretch.to)
      and stretch.from.is_probability()
      and stretch.to.is_probability()
      and (k == 0 or stretches[k - 1].to == stretch.from)
      and (every i in 0..k { stretches[i].ramp.slope.value() < stretch.ramp.slope.value() })
      and covers(stretches, stretch.ramp)
  }
}

spec fn ends_at_one(stretches: [Stretch]) -> Bool {
  stretches.size > 0 and stretches[stretches.size - 1].to == Fraction.from_int(1)
}

// Whether the ramp never rises above the stretches.
spec fn covers(stretches: [Stretch], ramp: Ramp) -> Bool {
  every stretch in stretches { stretch.covers(ramp) }
}

spec fn Stretch.starts_above(self, ramp: Ramp) -> Bool { ramp.height(@from) < @ramp.height(@from) }

spec fn Stretch.covers(self, ramp: Ramp) -> Bool {
  ramp.height(@from) <= @ramp.height(@from) and ramp.height(@to) <= @ramp.height(@to)
}

// The stops are the points at which a stretch starts or ends.
spec fn stop_at(stretches: [Stretch], stop: Int) -> Fraction {
  if 0 <= stop < stretches.size { stretches[stop].from } else { Fraction.from_int(1) }
}
