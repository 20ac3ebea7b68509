// Lemmas about the highest of some lines.

part of envelope

// From one point to a later one, the steeper of two lines never loses ground.
proof fn steeper_gains(flat: Line, steep: Line, early: Fraction, late: Fraction) {
  spec applies = flat.slope.value() <= steep.slope.value() and not late.is_below(early)
  claim if applies and flat.height(early) <= steep.height(early) {
    flat.height(late) <= steep.height(late)
  }

  claim if applies and flat.height(early) < steep.height(early) {
    flat.height(late) < steep.height(late)
  }

  claim if flat.slope.value() < steep.slope.value()
      and early.is_below(late)
      and flat.height(early) <= steep.height(early) {
    flat.height(late) < steep.height(late)
  }

  rise = steep.slope.value() - flat.slope.value()
  run = late.top() * early.bottom() - early.top() * late.bottom()
  (lead_before, lead_after) =
    (steep.height(early) - flat.height(early), steep.height(late) - flat.height(late))

  // The steeper line's lead grows by the difference in slope times the distance.
  prove lead_after * early.bottom() == lead_before * late.bottom() + rise * run
  scaling_keeps_order(0, lead_before, late.bottom())
  scaling_keeps_order(0, lead_after, early.bottom())
  if rise >= 0 { scaling_keeps_order(0, run, rise) }
}

// With no turn between two points, the lines on top at one are those that lead away from the other.
pub proof fn lead_carries(lines: [Line], turns: [Fraction], early: Fraction, late: Fraction) {
  require has_every_turn(lines, turns)

  spec applies = early.is_probability()
    and late.is_probability()
    and early.is_below(late)
    and fraction.none_between(turns, early, late)
  claim if applies and not late.is_among(turns) {
    every line in lines {
      is_on_top(lines, line, late) == leads_after(lines, line, early)
    }
  } by {
    prove has_one_leader(lines, early, late)
    prove every leader in lines {
      if is_on_top(lines, leader, early) and is_on_top(lines, leader, late) {
        every line in lines {
          is_on_top(lines, line, late) == leads_after(lines, line, early)
        }
      }
    } by {
      shares_lead(lines, leader, early, late)
    }
  }

  claim if applies and not early.is_among(turns) {
    every line in lines {
      is_on_top(lines, line, early) == leads_before(lines, line, late)
    }
  } by {
    prove has_one_leader(lines, early, late)
    prove every leader in lines {
      if is_on_top(lines, leader, early) and is_on_top(lines, leader, late) {
        every line in lines {
          is_on_top(lines, line, early) == leads_before(lines, line, late)
        }
      }
    } by {
      shares_lead(lines, leader, early, late)
    }
  }
}

// A line that's on top at two points leads from each toward the other, and so do its twins.
proof fn shares_lead(lines: [Line], leader: Line, early: Fraction, late: Fraction) {
  require lines.has(leader), early.is_below(late)
  require is_on_top(lines, leader, early), is_on_top(lines, leader, late)
  claim leads_after(lines, leader, early) and leads_before(lines, leader, late)
  claim every line in lines {
    if line.slope.value() == leader.slope.value() {
      is_on_top(lines, line, early) == is_on_top(lines, line, late)
    }
  }

  prove every line in lines {
    (if is_on_top(lines, line, early) { line.slope.value() <= leader.slope.value() })
      and (if is_on_top(lines, line, late) { leader.slope.value() <= line.slope.value() })
      and if line.slope.value() == leader.slope.value() {
        (line.height(early) == leader.height(early)) == (line.height(late) == leader.height(late))
      }
  } by {
    steeper_gains(leader, line, early, late)
    steeper_gains(line, leader, early, late)
  }
}

// The same lines are on top at any two points that no turn separates.
pub proof fn top_stays(lines: [Line], turns: [Fraction], a: Fraction, b: Fraction) {
  require has_every_turn(lines, turns)
  claim if a.is_probability() and b.is_probability() and fraction.share_a_gap(turns, a, b) {
    every line in lines { is_on_top(lines, line, a) == is_on_top(lines, line, b) }
  } by {
    lead_carries(lines, turns, a, b)
    lead_carries(lines, turns, b, a)
    if not a.is_below(b) and not b.is_below(a) {
      prove every line in lines {
        every other in lines {
          (other.height(a) <= line.height(a)) == (other.height(b) <= line.height(b))
        }
      } by {
        steeper_gains(line, other, a, b)
        steeper_gains(other, line, a, b)
        steeper_gains(line, other, b, a)
        steeper_gains(other, line, b, a)
      }
    }
  }
}

// The lines that lead on each side of a point are the twins of its flattest and its steepest.
pub proof fn leaders_are_twins(lines: [Line], top: Top) {
  require top.describes(lines)
  claim every line in lines {
    leads_before(lines, line, top.point) == (line == lines[top.flattest])
      and leads_after(lines, line, top.point) == (line == lines[top.steepest])
  } by {
    line_by_slope(line, lines[top.flattest], top.point)
    line_by_slope(line, lines[top.steepest], top.point)
  }
}

proof fn line_by_slope(a: Line, b: Line, point: Fraction) {
  claim (a == b) == (a.slope.value() == b.slope.value() and a.height(point) == b.height(point))

  a.start.equals_by_value(b.start)
  a.slope.equals_by_value(b.slope)
}
