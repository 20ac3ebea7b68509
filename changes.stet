// Finds the points from 0 to 1 at which the highest of some curves changes.

part of envelope

// Says of each curve whether it's the highest just below a point, at it, and just above it. None is
// below 0 or above 1. `height` is the highest one's, times the point's denominator.
pub data Standing {
  point: Fraction,
  height: Integer,
  below: List<Bool>,
  tied: List<Bool>,
  above: List<Bool>,
}

pub Standing is AtPoint {
  fn point(self) -> Fraction {
    claim result == @point

    @point
  }
}

// Returns the standing wherever the highest curves aren't those on one side, in rising order. That
// can only be at a turn of all their ramps together.
pub fn changes(curves: [List<Ramp>]) -> List<Standing> {
  proved require curves.size > 0 and every curve in curves { curve.size > 0 }
  claim every standing in result {
    standing.is_exact(curves)
      and standing.differs()
      and standing.has_true_sides(curves, points_of(result))
  }

  claim are_rising(result)
  claim highest_changes_only_at(curves, points_of(result))

  pool = Pool.of(curves)
  tops = turns(pool.ramps)
  standings = tops.map(top => pool.standing_at(top))
  found = changes_among(standings)

  spec (ramps, turn_points, points) = (pool.ramps, points_of(tops), points_of(found))
  prove every k, standing in standings {
    standing.point == turn_points[k]
      and standing.is_exact(curves)
      and standing.lists_leaders(ramps, curves)
  } by {
    standing_is_exact(ramps, curves, tops[k], standing)
  }

  proof no_change_is_dropped(ramps, curves, turn_points, standings, found)
  proof highest_stays(ramps, curves, turn_points, points)
  prove every standing in found { standing.has_true_sides(curves, points) } by {
    sides_are_highest(ramps, curves, turn_points, points, standing)
  }

  found
}

// This is apart from `changes` to keep the proof of the order short. Each program that calls the
// package has to find that proof again, and can't be released if its search gives up.
fn changes_among(standings: [Standing]) -> List<Standing> {
  proved require are_rising(standings)
  claim are_rising(result)
  claim every standing in result { standings.has(standing) and standing.differs() }
  claim every standing in standings { result.has(standing) or not standing.differs() }

  standings.filter(standing => standing.is_change())
}

// All the curves' ramps, and for each ramp, its curve's position.
type Pool { curves: [List<Ramp>], ramps: List<Ramp>, owners: List<Int> }
  claim @owners.size == @ramps.size
  claim every i, owner in @owners { 0 <= owner < @curves.size and @curves[owner].has(@ramps[i]) }
  claim every c, curve in @curves {
    every ramp in curve {
      any i, owner in @owners { owner == c and @ramps[i] == ramp }
    }
  }

fn Pool.of(curves: [List<Ramp>]) -> Pool {
  proved require curves.size > 0 and every curve in curves { curve.size > 0 }
  claim result.curves == curves and result.ramps.size > 0 and are_pooled(result.ramps, curves)

  var ramps = List<Ramp>(), owners = List<Int>()
  for at, curve in curves {
    ramps.extend(curve)
    owners.grow_by(curve.size, at)
  }

  Pool { curves, ramps, owners }
}

fn Pool.standing_at(self, top: Top) -> Standing {
  proved require top.describes(@ramps)
  claim result.point == top.point and result.lists_leaders(@ramps, @curves)
  claim result.height.value() == @ramps[top.steepest].height(top.point)

  proof leaders_are_twins(@ramps, top)
  (flattest, steepest) = (@ramps[top.flattest], @ramps[top.steepest])
  (has_below, has_above) = (not top.point.is_zero(), not top.point.is_one())
  Standing {
    point: top.point,
    height: steepest.height_at(top.point),
    below: @owners_of(top.positions.filter(i => has_below and @ramps[i] == flattest)),
    tied: @owners_of(top.positions),
    above: @owners_of(top.positions.filter(i => has_above and @ramps[i] == steepest)),
  }
}

// Says of each curve whether one of these ramps is its own.
fn Pool.owners_of(self, positions: [Int]) -> List<Bool> {
  proved require every i in positions { 0 <= i < @ramps.size }
  claim result.size == @curves.size
  claim every c, mark in result {
    mark == any i in positions { @owners[i] == c }
  }

  var is_owner = List.filled(@curves.size, false)
  for i in positions { is_owner[@owners[i]] = true }

  is_owner
}

// The outer side of 0 or 1 doesn't count as a difference.
fn Standing.is_change(self) -> Bool {
  claim result == @differs()

  (not @point.is_zero() and @below != @tied) or (not @point.is_one() and @above != @tied)
}

pub spec fn is_highest(curves: [List<Ramp>], curve: [Ramp], point: Fraction) -> Bool {
  every other in curves { peak(other, point) <= peak(curve, point) }
}

pub spec fn marks_highest(marks: [Bool], curves: [List<Ramp>], point: Fraction) -> Bool {
  marks.size == curves.size
    and every c, curve in curves { marks[c] == is_highest(curves, curve, point) }
}

// The tied curves are the highest, and have this height. Each side has some of them, unless it's
// the outer side of 0 or 1.
pub spec fn Standing.is_exact(self, curves: [List<Ramp>]) -> Bool {
  @point.is_probability()
    and marks_highest(@tied, curves, @point)
    and @below.size == @above.size == curves.size
    and @below.has(true) == (@point.top() != 0)
    and @above.has(true) == (@point.top() != @point.bottom())
    and every c, curve in curves {
      if @tied[c] {
        peak(curve, @point) == @height.value()
      } else {
        not @below[c] and not @above[c]
      }
    }
}

pub spec fn Standing.differs(self) -> Bool {
  (@point.top() != 0 and @below != @tied) or (@point.top() != @point.bottom() and @above != @tied)
}

// Each side's curves are the highest all the way to the next of the points, or else to 0 or 1.
pub spec fn Standing.has_true_sides(self, curves: [List<Ramp>], points: [Fraction]) -> Bool {
  opaque
  every point: Fraction {
    if point.is_probability() and not point.is_among(points) {
      (if point.is_below(@point) and fraction.none_between(points, point, @point) {
        marks_highest(@below, curves, point)
      })
        and if @point.is_below(point) and fraction.none_between(points, @point, point) {
          marks_highest(@above, curves, point)
        }
    }
  }
}

pub spec fn highest_changes_only_at(curves: [List<Ramp>], points: [Fraction]) -> Bool {
  opaque
  every here: Fraction {
    every there: Fraction {
      if here.is_probability()
          and there.is_probability()
          and fraction.share_a_gap(points, here, there) {
        every curve in curves {
          is_highest(curves, curve, here) == is_highest(curves, curve, there)
        }
      }
    }
  }
}
