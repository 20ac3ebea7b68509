// Finds the points from 0 to 1 at which the highest of some ramps changes.

import big { Integer }
import ./at_point { AtPoint, are_rising, points_of }
import ./fraction { Fraction }
import ./sums

part stretches, curves, changes, proofs/envelope, proofs/stretches, proofs/curves, proofs/changes

// A value that changes at a steady rate as a probability moves from 0 to 1, as an expected payoff
// does. In this package, a "line" is always text.
pub data Ramp { start: Integer, slope: Integer }

// The ramp's height at a point, times the point's denominator.
pub spec fn Ramp.height(self, point: Fraction) -> Int {
  @start.value() * point.bottom() + @slope.value() * point.top()
}

pub spec fn is_on_top(ramps: [Ramp], ramp: Ramp, point: Fraction) -> Bool {
  every other in ramps { other.height(point) <= ramp.height(point) }
}

// Whether ramps with different slopes meet at the top here.
pub spec fn is_turn(ramps: [Ramp], point: Fraction) -> Bool {
  any a in ramps {
    any b in ramps {
      a.slope.value() < b.slope.value()
        and is_on_top(ramps, a, point)
        and is_on_top(ramps, b, point)
    }
  }
}

// Whether the ramp is the flattest of those on top, which makes it lead just before the point.
pub spec fn leads_before(ramps: [Ramp], ramp: Ramp, point: Fraction) -> Bool {
  is_on_top(ramps, ramp, point) and every other in ramps {
    if is_on_top(ramps, other, point) { ramp.slope.value() <= other.slope.value() }
  }
}

pub spec fn leads_after(ramps: [Ramp], ramp: Ramp, point: Fraction) -> Bool {
  is_on_top(ramps, ramp, point) and every other in ramps {
    if is_on_top(ramps, other, point) { other.slope.value() <= ramp.slope.value() }
  }
}

// Whether one ramp is on top at both points, and so all the way between them.
pub spec fn has_one_leader(ramps: [Ramp], early: Fraction, late: Fraction) -> Bool {
  any ramp in ramps {
    is_on_top(ramps, ramp, early) and is_on_top(ramps, ramp, late)
  }
}

// From 0 to 1, the lead only changes at these points.
pub spec fn changes_only_at(ramps: [Ramp], points: [Fraction]) -> Bool {
  opaque
  every early: Fraction {
    every late: Fraction {
      if early.is_probability()
          and late.is_probability()
          and early.is_below(late)
          and fraction.none_between(points, early, late) {
        has_one_leader(ramps, early, late)
      }
    }
  }
}

pub spec fn has_every_turn(ramps: [Ramp], points: [Fraction]) -> Bool {
  changes_only_at(ramps, points) and every point: Fraction {
    if point.is_probability() and is_turn(ramps, point) { point.is_among(points) }
  }
}

// The positions of the ramps that are highest at a point, in rising order. The flattest of them
// leads just before the point, and the steepest just after it.
pub data Top { point: Fraction, positions: List<Int>, flattest: Size, steepest: Size }

pub Top is AtPoint {
  fn point(self) -> Fraction {
    claim result == @point

    @point
  }
}

pub spec fn Top.describes(self, ramps: [Ramp]) -> Bool {
  are_positions(@positions, ramps.size)
    and (every i, ramp in ramps { @positions.has(i) == is_on_top(ramps, ramp, @point) })
    and @flattest < ramps.size
    and @steepest < ramps.size
    and leads_before(ramps, ramps[@flattest], @point)
    and leads_after(ramps, ramps[@steepest], @point)
}

// Whether these are some of the positions in a list of this size, in rising order.
pub spec fn are_positions(positions: [Int], size: Int) -> Bool {
  every k, position in positions {
    0 <= position < size and every i in 0..k { positions[i] < position }
  }
}

// Returns the top at every turn from 0 to 1, in rising order.
pub fn turns(ramps: [Ramp]) -> List<Top> {
  require ramps.size > 0
  claim every top in result {
    top.describes(ramps) and top.point.is_probability() and is_turn(ramps, top.point)
  }

  claim are_rising(result)
  claim has_every_turn(ramps, points_of(result))

  order = sums.rising_order(ramps.map(ramp => ramp.slope))
  stretches = stretches_of(ramps, order)
  proof stops_rise(stretches)
  var found = List<Top>()
  for stop in 0..stretches.size + 1 {
    // The turns so far are just those of the earlier stops.
    invariant every top in found {
      top.describes(ramps)
        and top.point.is_probability()
        and is_turn(ramps, top.point)
        and any k in 0..stop { top.point == stop_at(stretches, k) }
    }

    invariant every k in 0..stop {
      if is_turn(ramps, stop_at(stretches, k)) {
        any top in found { top.point == stop_at(stretches, k) }
      }
    }

    top = top_at_stop(ramps, order, stretches, stop)
    if ramps[top.steepest].is_steeper_than(ramps[top.flattest]) { found.push(top) }
  }

  proof turns_are_stops(ramps, stretches, points_of(found))
  found
}

// The stops are 0, each point where two stretches meet, and 1. Only the ramps whose slopes are
// between those stretches' can be on top there, so each ramp is looked at just once or twice.
fn top_at_stop(ramps: [Ramp], order: [Int], stretches: [Stretch], stop: Size) -> Top {
  proved require is_by_slope(order, ramps) and are_leaders(stretches, ramps)
  proved require stop <= stretches.size
  claim result.point == stop_at(stretches, stop) and result.describes(ramps)

  // Slopes are whole numbers, so adding 1 takes in the ramps with the very same slope.
  first = if stop == 0 { 0 } else { count_flatter(ramps, order, stretches[stop - 1].ramp.slope) }
  end = if stop == stretches.size {
    order.size
  } else {
    count_flatter(ramps, order, stretches[stop].ramp.slope.add_int(1))
  }

  stretch = stretches[min(stop, stretches.size - 1)]
  point = if stop < stretches.size { stretch.from } else { stretch.to }
  prove every k, i in order {
    if is_on_top(ramps, ramps[i], point) { first <= k < end }
  } by {
    slope_is_between_leaders(ramps, stretches, stop, ramps[i])
  }

  top_among(ramps, order[first..end], stretch.ramp, point)
}

fn count_flatter(ramps: [Ramp], order: [Int], slope: Integer) -> Size {
  proved require rises_by_slope(order, ramps)
  claim result <= order.size
  claim every k, i in order { (k < result) == (ramps[i].slope.value() < slope.value()) }

  order.partition_point(i => ramps[i].slope.compare(slope) < 0)
}

fn top_among(ramps: [Ramp], candidates: [Int], leader: Ramp, point: Fraction) -> Top {
  proved require rises_by_slope(candidates, ramps)
  proved require ramps.has(leader) and is_on_top(ramps, leader, point)
  proved require every i, ramp in ramps {
    if is_on_top(ramps, ramp, point) { candidates.has(i) }
  }

  claim result.point == point and result.describes(ramps)

  height = leader.height_at(point)
  tied = candidates.filter(i => ramps[i].height_at(point).compare(height) == 0)
  prove every i, ramp in ramps { tied.has(i) == is_on_top(ramps, ramp, point) }
  prove rises_by_slope(tied, ramps)
  Top { point, positions: tied.sorted(), flattest: tied[0], steepest: tied[tied.size - 1] }
}

fn Ramp.height_at(self, point: Fraction) -> Integer {
  claim result.value() == @height(point)

  @start.mul(point.denominator).add(@slope.mul(point.numerator))
}

fn Ramp.is_steeper_than(self, other: Ramp) -> Bool {
  claim result == (@slope.value() > other.slope.value())

  @slope.compare(other.slope) > 0
}

// Whether these are different ramps' positions, with the flattest ramp's first.
spec fn rises_by_slope(positions: [Int], ramps: [Ramp]) -> Bool {
  (every i in positions { 0 <= i < ramps.size }) and every k in 0..positions.size {
    every i in 0..k {
      positions[i] != positions[k]
        and ramps[positions[i]].slope.value() <= ramps[positions[k]].slope.value()
    }
  }
}

spec fn is_by_slope(order: [Int], ramps: [Ramp]) -> Bool {
  rises_by_slope(order, ramps) and every i in 0..ramps.size { order.has(i) }
}
