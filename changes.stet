// Finds the points from 0 to 1 at which the highest of some curves changes.

part of envelope

// Says of each curve whether it's the highest just below a point, at it, and just above it. None is
// below 0 or above 1. `height` is the highest one's, times the point's denominator.
pub data Standing {
  point: Fraction,
  height: Integer,
  below: List<Bool>,
  tied: List<Bool>,
  above: List<Bool>,
}

// Returns the standing wherever the highest curves aren't those on one side, in rising order. That
// can only be at a turn of all their lines together.
pub fn changes(curves: [List<Line>]) -> List<Standing> {
  proved require curves.size > 0 and every curve in curves { curve.size > 0 }

  pool = Pool.of(curves)
  turns(pool.lines).map(top => pool.standing_at(top)).filter(standing => standing.is_change())
}

// The lines of `count` curves, and for each line, its curve's position.
data Pool { lines: List<Line>, owners: List<Int>, count: Size }

fn Pool.of(curves: [List<Line>]) -> Pool {
  var lines = List<Line>(), owners = List<Int>()
  for at, curve in curves {
    lines.extend(curve)
    owners.grow_by(curve.size, at)
  }

  Pool { lines, owners, count: curves.size }
}

fn Pool.standing_at(self, top: Top) -> Standing {
  (flattest, steepest) = (@lines[top.flattest], @lines[top.steepest])
  (has_below, has_above) = (not top.point.is_zero(), not top.point.is_one())
  Standing {
    point: top.point,
    height: steepest.height_at(top.point),
    below: @owners_of(top.positions.filter(i => has_below and @lines[i] == flattest)),
    tied: @owners_of(top.positions),
    above: @owners_of(top.positions.filter(i => has_above and @lines[i] == steepest)),
  }
}

// Says of each curve whether one of these lines is its own.
fn Pool.owners_of(self, positions: [Int]) -> List<Bool> {
  var is_owner = List.filled(@count, false)
  for i in positions { is_owner[@owners[i]] = true }

  is_owner
}

// The outer side of 0 or 1 doesn't count as a difference.
fn Standing.is_change(self) -> Bool {
  (not @point.is_zero() and @below != @tied) or (not @point.is_one() and @above != @tied)
}
