// Lemmas that carry what's known of the highest lines over to their curves.

part of envelope

spec fn are_pooled(lines: [Line], curves: [List<Line>]) -> Bool {
  (every line in lines {
    any curve in curves { curve.has(line) }
  })
    and every curve in curves {
      curve.size > 0 and every line in curve { lines.has(line) }
    }
}

spec fn has_top(lines: [Line], curve: [Line], point: Fraction) -> Bool {
  any line in curve { is_on_top(lines, line, point) }
}

spec fn has_lead_before(lines: [Line], curve: [Line], point: Fraction) -> Bool {
  any line in curve { leads_before(lines, line, point) }
}

spec fn has_lead_after(lines: [Line], curve: [Line], point: Fraction) -> Bool {
  any line in curve { leads_after(lines, line, point) }
}

// Whether the curves on top at the point are those that lead on each inner side of it.
spec fn is_steady(lines: [Line], curves: [List<Line>], point: Fraction) -> Bool {
  every curve in curves {
    (point.top() == 0 or has_lead_before(lines, curve, point) == has_top(lines, curve, point))
      and (point.top() == point.bottom()
        or has_lead_after(lines, curve, point) == has_top(lines, curve, point))
  }
}

spec fn Standing.lists_leaders(self, lines: [Line], curves: [List<Line>]) -> Bool {
  @below.size == @tied.size == @above.size == curves.size and every c, curve in curves {
    @tied[c] == has_top(lines, curve, @point)
      and @below[c] == (@point.top() != 0 and has_lead_before(lines, curve, @point))
      and @above[c] == (@point.top() != @point.bottom() and has_lead_after(lines, curve, @point))
  }
}

// Every turn is at one of the points, or else steady.
spec fn has_every_change(
  lines: [Line],
  curves: [List<Line>],
  turns: [Fraction],
  points: [Fraction],
) -> Bool {
  are_pooled(lines, curves)
    and has_every_turn(lines, turns)
    and every turn in turns { points.has(turn) or is_steady(lines, curves, turn) }
}

proof fn highest_has_top(lines: [Line], curves: [List<Line>], point: Fraction) {
  require are_pooled(lines, curves)
  claim every curve in curves {
    is_highest(curves, curve, point) == has_top(lines, curve, point)
  }

  claim every line in lines {
    if is_on_top(lines, line, point) {
      every curve in curves {
        if is_highest(curves, curve, point) { peak(curve, point) == line.height(point) }
      }
    }
  }
}

proof fn standing_is_exact(lines: [Line], curves: [List<Line>], top: Top, standing: Standing) {
  require are_pooled(lines, curves), top.describes(lines), top.point.is_probability()
  require standing.point == top.point, standing.lists_leaders(lines, curves)
  require standing.height.value() == lines[top.steepest].height(top.point)
  claim standing.is_exact(curves)

  highest_has_top(lines, curves, top.point)
  prove any curve in curves {
    curve.has(lines[top.flattest]) and has_lead_before(lines, curve, top.point)
  }

  prove any curve in curves {
    curve.has(lines[top.steepest]) and has_lead_after(lines, curve, top.point)
  }
}

// A turn whose standing isn't among those found is steady.
proof fn no_change_is_dropped(
  lines: [Line],
  curves: [List<Line>],
  turns: [Fraction],
  standings: [Standing],
  found: [Standing],
) {
  require are_pooled(lines, curves), has_every_turn(lines, turns), standings.size == turns.size
  require every k, standing in standings {
    standing.point == turns[k]
      and standing.lists_leaders(lines, curves)
      and (found.has(standing) or not standing.differs())
  }

  claim has_every_change(lines, curves, turns, points_of_standings(found))

  prove every k, turn in turns {
    points_of_standings(found).has(turn) or is_steady(lines, curves, turn)
  } by {
    if standings[k].differs() { prove points_of_standings(found).has(standings[k].point) }
  }
}

// With no turn between two points, the lines that lead from each toward the other are the same.
proof fn lead_continues(lines: [Line], turns: [Fraction], early: Fraction, late: Fraction) {
  require has_every_turn(lines, turns), fraction.none_between(turns, early, late)
  require early.is_probability(), late.is_probability(), early.is_below(late)
  claim every line in lines {
    leads_after(lines, line, early) == leads_before(lines, line, late)
  }

  prove has_one_leader(lines, early, late)
  prove every leader in lines {
    if is_on_top(lines, leader, early) and is_on_top(lines, leader, late) {
      every line in lines {
        leads_after(lines, line, early) == leads_before(lines, line, late)
      }
    }
  } by {
    shares_lead(lines, leader, early, late)
  }
}

// The same goes for curves, across any number of steady turns, which are among the first `count`.
proof fn curve_lead_continues(
  lines: [Line],
  curves: [List<Line>],
  turns: [Fraction],
  count: Int,
  early: Fraction,
  late: Fraction,
) {
  require are_pooled(lines, curves), has_every_turn(lines, turns), 0 <= count <= turns.size
  require early.is_probability(), late.is_probability(), early.is_below(late)
  require every k, turn in turns {
    if early.is_below(turn) and turn.is_below(late) { k < count and is_steady(lines, curves, turn) }
  }

  decreases count
  claim every curve in curves {
    has_lead_after(lines, curve, early) == has_lead_before(lines, curve, late)
  }

  if count == 0 {
    lead_continues(lines, turns, early, late)
  } else if early.is_below(turns[count - 1]) and turns[count - 1].is_below(late) {
    middle = turns[count - 1]
    is_inside(early, middle, late)

    curve_lead_continues(lines, curves, turns, count - 1, early, middle)
    curve_lead_continues(lines, curves, turns, count - 1, middle, late)
  } else {
    curve_lead_continues(lines, curves, turns, count - 1, early, late)
  }
}

proof fn is_inside(early: Fraction, middle: Fraction, late: Fraction) {
  require early.is_probability(), late.is_probability()
  claim if early.is_below(middle) { middle.top() > 0 }
  claim if middle.is_below(late) { middle.top() < middle.bottom() }
}

proof fn steady_elsewhere(
  lines: [Line],
  curves: [List<Line>],
  turns: [Fraction],
  points: [Fraction],
  point: Fraction,
) {
  require has_every_change(lines, curves, turns, points), point.is_probability()
  claim point.is_among(points) or is_steady(lines, curves, point)

  if is_turn(lines, point) {
    prove every turn in turns {
      point == turn or point.is_below(turn) or turn.is_below(point)
    } by {
      point.equals_by_value(turn)
    }

    prove turns.has(point)
  } else {
    prove every line in lines {
      if is_on_top(lines, line, point) {
        leads_before(lines, line, point) and leads_after(lines, line, point)
      }
    }
  }
}

// With no change between two points, the highest curves at one lead away from the other.
proof fn highest_carries(
  lines: [Line],
  curves: [List<Line>],
  turns: [Fraction],
  points: [Fraction],
  early: Fraction,
  late: Fraction,
) {
  require has_every_change(lines, curves, turns, points)
  require early.is_probability(), late.is_probability(), early.is_below(late)
  require fraction.none_between(points, early, late)
  claim late.top() != 0 and early.top() != early.bottom()
  claim late.is_among(points) or every curve in curves {
    is_highest(curves, curve, late) == has_lead_after(lines, curve, early)
  }

  claim early.is_among(points) or every curve in curves {
    is_highest(curves, curve, early) == has_lead_before(lines, curve, late)
  }

  claim early.is_among(points) or late.is_among(points) or every curve in curves {
    is_highest(curves, curve, early) == is_highest(curves, curve, late)
  }

  curve_lead_continues(lines, curves, turns, turns.size, early, late)

  // At an end that isn't a change, the curves that lead toward the other are the highest.
  steady_elsewhere(lines, curves, turns, points, early)
  steady_elsewhere(lines, curves, turns, points, late)
  highest_has_top(lines, curves, early)
  highest_has_top(lines, curves, late)
}

proof fn sides_are_highest(
  lines: [Line],
  curves: [List<Line>],
  turns: [Fraction],
  points: [Fraction],
  standing: Standing,
) {
  require has_every_change(lines, curves, turns, points)
  require standing.point.is_probability(), standing.lists_leaders(lines, curves)
  claim standing.has_true_sides(curves, points)

  prove every point: Fraction {
    if point.is_probability()
        and not point.is_among(points)
        and point.is_below(standing.point)
        and fraction.none_between(points, point, standing.point) {
      marks_highest(standing.below, curves, point)
    }
  } by {
    highest_carries(lines, curves, turns, points, point, standing.point)
  }

  prove every point: Fraction {
    if point.is_probability()
        and not point.is_among(points)
        and standing.point.is_below(point)
        and fraction.none_between(points, standing.point, point) {
      marks_highest(standing.above, curves, point)
    }
  } by {
    highest_carries(lines, curves, turns, points, standing.point, point)
  }
}

proof fn highest_stays(lines: [Line], curves: [List<Line>], turns: [Fraction], points: [Fraction]) {
  require has_every_change(lines, curves, turns, points)
  claim highest_changes_only_at(curves, points)

  prove every here: Fraction {
    every there: Fraction {
      if here.is_probability()
          and there.is_probability()
          and fraction.share_a_gap(points, here, there) {
        every curve in curves {
          is_highest(curves, curve, here) == is_highest(curves, curve, there)
        }
      }
    }
  } by {
    if here.is_below(there) {
      highest_carries(lines, curves, turns, points, here, there)
    } else if there.is_below(here) {
      highest_carries(lines, curves, turns, points, there, here)
    } else {
      here.equals_by_value(there)
    }
  }
}
