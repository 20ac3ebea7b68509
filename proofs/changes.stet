// Lemmas that carry what's known of the highest ramps over to their curves.

part of envelope

spec fn are_pooled(ramps: [Ramp], curves: [List<Ramp>]) -> Bool {
  (every ramp in ramps {
    any curve in curves { curve.has(ramp) }
  })
    and every curve in curves {
      curve.size > 0 and every ramp in curve { ramps.has(ramp) }
    }
}

spec fn has_top(ramps: [Ramp], curve: [Ramp], point: Fraction) -> Bool {
  any ramp in curve { is_on_top(ramps, ramp, point) }
}

spec fn has_lead_before(ramps: [Ramp], curve: [Ramp], point: Fraction) -> Bool {
  any ramp in curve { leads_before(ramps, ramp, point) }
}

spec fn has_lead_after(ramps: [Ramp], curve: [Ramp], point: Fraction) -> Bool {
  any ramp in curve { leads_after(ramps, ramp, point) }
}

// Whether the curves on top at the point are those that lead on each inner side of it.
spec fn is_steady(ramps: [Ramp], curves: [List<Ramp>], point: Fraction) -> Bool {
  every curve in curves {
    (point.top() == 0 or has_lead_before(ramps, curve, point) == has_top(ramps, curve, point))
      and (point.top() == point.bottom()
        or has_lead_after(ramps, curve, point) == has_top(ramps, curve, point))
  }
}

spec fn Standing.lists_leaders(self, ramps: [Ramp], curves: [List<Ramp>]) -> Bool {
  @below.size == @tied.size == @above.size == curves.size and every c, curve in curves {
    @tied[c] == has_top(ramps, curve, @point)
      and @below[c] == (@point.top() != 0 and has_lead_before(ramps, curve, @point))
      and @above[c] == (@point.top() != @point.bottom() and has_lead_after(ramps, curve, @point))
  }
}

// Every turn is at one of the points, or else steady.
spec fn has_every_change(
  ramps: [Ramp],
  curves: [List<Ramp>],
  turns: [Fraction],
  points: [Fraction],
) -> Bool {
  are_pooled(ramps, curves)
    and has_every_turn(ramps, turns)
    and every turn in turns { points.has(turn) or is_steady(ramps, curves, turn) }
}

proof fn highest_has_top(ramps: [Ramp], curves: [List<Ramp>], point: Fraction) {
  require are_pooled(ramps, curves)
  claim every curve in curves {
    is_highest(curves, curve, point) == has_top(ramps, curve, point)
  }

  claim every ramp in ramps {
    if is_on_top(ramps, ramp, point) {
      every curve in curves {
        if is_highest(curves, curve, point) { peak(curve, point) == ramp.height(point) }
      }
    }
  }
}

proof fn standing_is_exact(ramps: [Ramp], curves: [List<Ramp>], top: Top, standing: Standing) {
  require are_pooled(ramps, curves), top.describes(ramps), top.point.is_probability()
  require standing.point == top.point, standing.lists_leaders(ramps, curves)
  require standing.height.value() == ramps[top.steepest].height(top.point)
  claim standing.is_exact(curves)

  highest_has_top(ramps, curves, top.point)
  prove any curve in curves {
    curve.has(ramps[top.flattest]) and has_lead_before(ramps, curve, top.point)
  }

  prove any curve in curves {
    curve.has(ramps[top.steepest]) and has_lead_after(ramps, curve, top.point)
  }
}

// A turn whose standing isn't among those found is steady.
proof fn no_change_is_dropped(
  ramps: [Ramp],
  curves: [List<Ramp>],
  turns: [Fraction],
  standings: [Standing],
  found: [Standing],
) {
  require are_pooled(ramps, curves), has_every_turn(ramps, turns), standings.size == turns.size
  require every k, standing in standings {
    standing.point == turns[k]
      and standing.lists_leaders(ramps, curves)
      and (found.has(standing) or not standing.differs())
  }

  claim has_every_change(ramps, curves, turns, points_of(found))

  prove every k, turn in turns { points_of(found).has(turn) or is_steady(ramps, curves, turn) } by {
    if standings[k].differs() { prove points_of(found).has(standings[k].point) }
  }
}

// With no turn between two points, the ramps that lead from each toward the other are the same.
proof fn lead_continues(ramps: [Ramp], turns: [Fraction], early: Fraction, late: Fraction) {
  require has_every_turn(ramps, turns), fraction.none_between(turns, early, late)
  require early.is_probability(), late.is_probability(), early.is_below(late)
  claim every ramp in ramps {
    leads_after(ramps, ramp, early) == leads_before(ramps, ramp, late)
  }

  prove has_one_leader(ramps, early, late)
  prove every leader in ramps {
    if is_on_top(ramps, leader, early) and is_on_top(ramps, leader, late) {
      every ramp in ramps {
        leads_after(ramps, ramp, early) == leads_before(ramps, ramp, late)
      }
    }
  } by {
    shares_lead(ramps, leader, early, late)
  }
}

// The same goes for curves, across any number of steady turns, which are among the first `count`.
proof fn curve_lead_continues(
  ramps: [Ramp],
  curves: [List<Ramp>],
  turns: [Fraction],
  count: Int,
  early: Fraction,
  late: Fraction,
) {
  require are_pooled(ramps, curves), has_every_turn(ramps, turns), 0 <= count <= turns.size
  require early.is_probability(), late.is_probability(), early.is_below(late)
  require every k, turn in turns {
    if early.is_below(turn) and turn.is_below(late) { k < count and is_steady(ramps, curves, turn) }
  }

  decreases count
  claim every curve in curves {
    has_lead_after(ramps, curve, early) == has_lead_before(ramps, curve, late)
  }

  if count == 0 {
    lead_continues(ramps, turns, early, late)
  } else if early.is_below(turns[count - 1]) and turns[count - 1].is_below(late) {
    middle = turns[count - 1]
    is_inside(early, middle, late)

    curve_lead_continues(ramps, curves, turns, count - 1, early, middle)
    curve_lead_continues(ramps, curves, turns, count - 1, middle, late)
  } else {
    curve_lead_continues(ramps, curves, turns, count - 1, early, late)
  }
}

proof fn is_inside(early: Fraction, middle: Fraction, late: Fraction) {
  require early.is_probability(), late.is_probability()
  claim if early.is_below(middle) { middle.top() > 0 }
  claim if middle.is_below(late) { middle.top() < middle.bottom() }
}

proof fn steady_elsewhere(
  ramps: [Ramp],
  curves: [List<Ramp>],
  turns: [Fraction],
  points: [Fraction],
  point: Fraction,
) {
  require has_every_change(ramps, curves, turns, points), point.is_probability()
  claim point.is_among(points) or is_steady(ramps, curves, point)

  if is_turn(ramps, point) {
    prove every turn in turns {
      point == turn or point.is_below(turn) or turn.is_below(point)
    } by {
      point.equals_by_value(turn)
    }

    prove turns.has(point)
  } else {
    prove every ramp in ramps {
      if is_on_top(ramps, ramp, point) {
        leads_before(ramps, ramp, point) and leads_after(ramps, ramp, point)
      }
    }
  }
}

// With no change between two points, the highest curves at one lead away from the other.
proof fn highest_carries(
  ramps: [Ramp],
  curves: [List<Ramp>],
  turns: [Fraction],
  points: [Fraction],
  early: Fraction,
  late: Fraction,
) {
  require has_every_change(ramps, curves, turns, points)
  require early.is_probability(), late.is_probability(), early.is_below(late)
  require fraction.none_between(points, early, late)
  claim late.top() != 0 and early.top() != early.bottom()
  claim late.is_among(points) or every curve in curves {
    is_highest(curves, curve, late) == has_lead_after(ramps, curve, early)
  }

  claim early.is_among(points) or every curve in curves {
    is_highest(curves, curve, early) == has_lead_before(ramps, curve, late)
  }

  claim early.is_among(points) or late.is_among(points) or every curve in curves {
    is_highest(curves, curve, early) == is_highest(curves, curve, late)
  }

  curve_lead_continues(ramps, curves, turns, turns.size, early, late)

  // At an end that isn't a change, the curves that lead toward the other are the highest.
  steady_elsewhere(ramps, curves, turns, points, early)
  steady_elsewhere(ramps, curves, turns, points, late)
  highest_has_top(ramps, curves, early)
  highest_has_top(ramps, curves, late)
}

proof fn sides_are_highest(
  ramps: [Ramp],
  curves: [List<Ramp>],
  turns: [Fraction],
  points: [Fraction],
  standing: Standing,
) {
  require has_every_change(ramps, curves, turns, points)
  require standing.point.is_probability(), standing.lists_leaders(ramps, curves)
  claim standing.has_true_sides(curves, points)

  prove every point: Fraction {
    if point.is_probability()
        and not point.is_among(points)
        and point.is_below(standing.point)
        and fraction.none_between(points, point, standing.point) {
      marks_highest(standing.below, curves, point)
    }
  } by {
    highest_carries(ramps, curves, turns, points, point, standing.point)
  }

  prove every point: Fraction {
    if point.is_probability()
        and not point.is_among(points)
        and standing.point.is_below(point)
        and fraction.none_between(points, standing.point, point) {
      marks_highest(standing.above, curves, point)
    }
  } by {
    highest_carries(ramps, curves, turns, points, standing.point, point)
  }
}

proof fn highest_stays(ramps: [Ramp], curves: [List<Ramp>], turns: [Fraction], points: [Fraction]) {
  require has_every_change(ramps, curves, turns, points)
  claim highest_changes_only_at(curves, points)

  prove every here: Fraction {
    every there: Fraction {
      if here.is_probability()
          and there.is_probability()
          and fraction.share_a_gap(points, here, there) {
        every curve in curves {
          is_highest(curves, curve, here) == is_highest(curves, curve, there)
        }
      }
    }
  } by {
    if here.is_below(there) {
      highest_carries(ramps, curves, turns, points, here, there)
    } else if there.is_below(here) {
      highest_carries(ramps, curves, turns, points, there, here)
    } else {
      here.equals_by_value(there)
    }
  }
}
