// Lemmas about the highest of some ramps.

part of envelope

// From one point to a later one, the steeper of two ramps never loses ground.
proof fn steeper_gains(flat: Ramp, steep: Ramp, early: Fraction, late: Fraction) {
  spec applies = flat.slope.value() <= steep.slope.value() and not late.is_below(early)
  claim if applies and flat.height(early) <= steep.height(early) {
    flat.height(late) <= steep.height(late)
  }

  claim if applies and flat.height(early) < steep.height(early) {
    flat.height(late) < steep.height(late)
  }

  claim if flat.slope.value() < steep.slope.value()
      and early.is_below(late)
      and flat.height(early) <= steep.height(early) {
    flat.height(late) < steep.height(late)
  }

  rise = steep.slope.value() - flat.slope.value()
  run = late.top() * early.bottom() - early.top() * late.bottom()
  (lead_before, lead_after) =
    (steep.height(early) - flat.height(early), steep.height(late) - flat.height(late))

  // The steeper ramp's lead grows by the difference in slope times the distance.
  prove lead_after * early.bottom() == lead_before * late.bottom() + rise * run
  scaling_keeps_order(0, lead_before, late.bottom())
  scaling_keeps_order(0, lead_after, early.bottom())
  if rise >= 0 { scaling_keeps_order(0, run, rise) }
}

// With no turn between two points, the ramps on top at one are those that lead away from the other.
pub proof fn lead_carries(ramps: [Ramp], turns: [Fraction], early: Fraction, late: Fraction) {
  require has_every_turn(ramps, turns)

  spec applies = early.is_probability()
    and late.is_probability()
    and early.is_below(late)
    and fraction.none_between(turns, early, late)
  claim if applies and not late.is_among(turns) {
    every ramp in ramps {
      is_on_top(ramps, ramp, late) == leads_after(ramps, ramp, early)
    }
  } by {
    prove has_one_leader(ramps, early, late)
    prove every leader in ramps {
      if is_on_top(ramps, leader, early) and is_on_top(ramps, leader, late) {
        every ramp in ramps {
          is_on_top(ramps, ramp, late) == leads_after(ramps, ramp, early)
        }
      }
    } by {
      shares_lead(ramps, leader, early, late)
    }
  }

  claim if applies and not early.is_among(turns) {
    every ramp in ramps {
      is_on_top(ramps, ramp, early) == leads_before(ramps, ramp, late)
    }
  } by {
    prove has_one_leader(ramps, early, late)
    prove every leader in ramps {
      if is_on_top(ramps, leader, early) and is_on_top(ramps, leader, late) {
        every ramp in ramps {
          is_on_top(ramps, ramp, early) == leads_before(ramps, ramp, late)
        }
      }
    } by {
      shares_lead(ramps, leader, early, late)
    }
  }
}

// A ramp that's on top at two points leads from each toward the other, and so do its twins.
proof fn shares_lead(ramps: [Ramp], leader: Ramp, early: Fraction, late: Fraction) {
  require ramps.has(leader), early.is_below(late)
  require is_on_top(ramps, leader, early), is_on_top(ramps, leader, late)
  claim leads_after(ramps, leader, early) and leads_before(ramps, leader, late)
  claim every ramp in ramps {
    if ramp.slope.value() == leader.slope.value() {
      is_on_top(ramps, ramp, early) == is_on_top(ramps, ramp, late)
    }
  }

  prove every ramp in ramps {
    (if is_on_top(ramps, ramp, early) { ramp.slope.value() <= leader.slope.value() })
      and (if is_on_top(ramps, ramp, late) { leader.slope.value() <= ramp.slope.value() })
      and if ramp.slope.value() == leader.slope.value() {
        (ramp.height(early) == leader.height(early)) == (ramp.height(late) == leader.height(late))
      }
  } by {
    steeper_gains(leader, ramp, early, late)
    steeper_gains(ramp, leader, early, late)
  }
}

// The same ramps are on top at any two points that no turn separates.
pub proof fn top_stays(ramps: [Ramp], turns: [Fraction], a: Fraction, b: Fraction) {
  require has_every_turn(ramps, turns)
  claim if a.is_probability() and b.is_probability() and fraction.share_a_gap(turns, a, b) {
    every ramp in ramps { is_on_top(ramps, ramp, a) == is_on_top(ramps, ramp, b) }
  } by {
    lead_carries(ramps, turns, a, b)
    lead_carries(ramps, turns, b, a)
    if not a.is_below(b) and not b.is_below(a) {
      prove every ramp in ramps {
        every other in ramps {
          (other.height(a) <= ramp.height(a)) == (other.height(b) <= ramp.height(b))
        }
      } by {
        steeper_gains(ramp, other, a, b)
        steeper_gains(other, ramp, a, b)
        steeper_gains(ramp, other, b, a)
        steeper_gains(other, ramp, b, a)
      }
    }
  }
}

// The ramps that lead on each side of a point are the twins of its flattest and its steepest.
pub proof fn leaders_are_twins(ramps: [Ramp], top: Top) {
  require top.describes(ramps)
  claim every ramp in ramps {
    leads_before(ramps, ramp, top.point) == (ramp == ramps[top.flattest])
      and leads_after(ramps, ramp, top.point) == (ramp == ramps[top.steepest])
  } by {
    ramp_by_slope(ramp, ramps[top.flattest], top.point)
    ramp_by_slope(ramp, ramps[top.steepest], top.point)
  }
}

proof fn ramp_by_slope(a: Ramp, b: Ramp, point: Fraction) {
  claim (a == b) == (a.slope.value() == b.slope.value() and a.height(point) == b.height(point))

  a.start.equals_by_value(b.start)
  a.slope.equals_by_value(b.slope)
}
