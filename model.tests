// The textbook definitions, in plain fractions. They share only Fraction with the package.

import ./fraction { Fraction }
import ./payoff { Action, Bounds, Choice, Decision, Inspection, Option }

pub fn least(numbers: [Fraction]) -> Fraction {
  numbers.first_where(a => numbers.all(b => a.compare(b) <= 0)) else panic("there are no numbers")
}

pub fn most(numbers: [Fraction]) -> Fraction {
  numbers.first_where(a => numbers.all(b => a.compare(b) >= 0)) else panic("there are no numbers")
}

pub fn total(numbers: [Fraction]) -> Fraction {
  var sum = Fraction.from_int(0)
  for number in numbers { sum = sum.add(number) }
  sum
}

pub fn mean(probabilities: [Fraction], numbers: [Fraction]) -> Fraction {
  total(List.filled_by(numbers.size, j => probabilities[j].mul(numbers[j])))
}

pub fn regrets(actions: [Action]) -> List<List<Fraction>> {
  actions.map(
    action => List.filled_by(
      action.payoffs.size,
      j => most(actions.map(other => other.payoffs[j].sub(action.payoffs[j]))),
    )
  )
}

// The corners of the region that the ranges allow, at each of which all the probabilities but one
// are at a bound. A mean is at its lowest and its highest at a corner.
pub fn corners(bounds: [Bounds]) -> List<List<Fraction>> {
  var found = List<List<Fraction>>()
  for free, range in bounds {
    for highs in 0..(1 << bounds.size) {
      var corner = List.filled_by(bounds.size, j => if (highs >> j) % 2 == 1 {
        bounds[j].high
      } else {
        bounds[j].low
      })

      corner[free] = corner[free].add(Fraction.from_int(1)).sub(total(corner))
      if range.low.compare(corner[free]) <= 0 and corner[free].compare(range.high) <= 0 {
        found.push_unique(corner)
      }
    }
  }

  found
}

// Counts the conditions under which one action pays less than another.
pub fn losses(action: Action, other: Action) -> Int {
  List
    .filled_by(action.payoffs.size, j => action.payoffs[j].compare(other.payoffs[j]))
    .count(order => order < 0)
}

// The actions that have this score.
pub fn choice(actions: [Action], scores: [Fraction], score: Fraction) -> Choice {
  var names = List<Text>()
  for i, action in actions {
    if scores[i] == score { names.push(action.name) }
  }

  Choice { actions: names, score }
}

// The actions with the highest expected payoff.
pub fn best(actions: [Action], probabilities: [Fraction]) -> Choice {
  means = actions.map(action => mean(probabilities, action.payoffs))
  choice(actions, means, most(means))
}

pub fn can_shift(given: [Fraction], condition: Size) -> Bool {
  given.size == 2 or given[condition] != Fraction.from_int(1)
}

// Gives one condition this probability, and shares the rest among the others in proportion.
pub fn shifted(given: [Fraction], condition: Size, point: Fraction) -> List<Fraction> {
  one = Fraction.from_int(1)
  List.filled_by(given.size, j => {
    if j == condition { return point }
    if given.size == 2 { return one.sub(point) }
    given[j].mul(one.sub(point)).div(one.sub(given[condition]))
      else panic("the condition is certain")
  })
}

// 0, 1 and each point between at which any two actions cross, best or not, in rising order. The
// choice can't change anywhere else.
pub fn crossings(actions: [Action], given: [Fraction], condition: Size) -> List<Fraction> {
  (zero, one) = (Fraction.from_int(0), Fraction.from_int(1))
  (first, last) = (shifted(given, condition, zero), shifted(given, condition, one))
  var points: List<Fraction> = [zero, one]
  for a in actions {
    for b in actions {
      lead_at_zero = mean(first, a.payoffs).sub(mean(first, b.payoffs))
      lead_at_one = mean(last, a.payoffs).sub(mean(last, b.payoffs))
      point = lead_at_zero.div(lead_at_zero.sub(lead_at_one)) else continue
      if zero.compare(point) < 0 and point.compare(one) < 0 { points.push_unique(point) }
    }
  }

  points.sort_with((a, b) => a.compare(b) < 0)
  points
}

// The chance of each condition together with this result.
pub fn joint(inspection: Inspection, seen: Size, given: [Fraction]) -> List<Fraction> {
  List.filled_by(given.size, j => given[j].mul(inspection.chances[j][seen]))
}

// The rows that one would write by hand, with one for every plan of what to do after each result.
// They're before the inspection's cost.
pub fn plans(actions: [Action], inspection: Inspection) -> List<List<Fraction>> {
  var rows: List<List<Fraction>> = [inspection.chances.map(_ => Fraction.from_int(0))]
  for seen in 0..inspection.results.size {
    rows = rows.flat_map(
      row => actions.map(
        action => List.filled_by(
          row.size,
          j => row[j].add(action.payoffs[j].mul(inspection.chances[j][seen])),
        )
      )
    )
  }

  rows
}

// How much more the best plan is expected to pay than the best action.
pub fn worth(actions: [Action], inspection: Inspection, given: [Fraction]) -> Fraction {
  most(plans(actions, inspection).map(plan => mean(given, plan))).sub(best(actions, given).score)
}

// The expected payoff of acting now, and then of each inspection after its cost. It takes the best
// action after each result, since going through the plans is too slow for a search for flips.
pub fn option_payoffs(
  actions: [Action],
  inspections: [Inspection],
  given: [Fraction],
) -> List<Fraction> {
  var payoffs: List<Fraction> = [best(actions, given).score]
  for inspection in inspections {
    parts = List.filled_by(
      inspection.results.size,
      seen => best(actions, joint(inspection, seen, given)).score,
    )

    payoffs.push(total(parts).sub(inspection.cost))
  }

  payoffs
}

pub fn decision(actions: [Action], inspections: [Inspection], given: [Fraction]) -> Decision {
  payoffs = option_payoffs(actions, inspections, given)
  payoff = most(payoffs)
  var options = List<Option>()
  if payoffs[0] == payoff { options.push(:act_now) }
  for k, inspection in inspections {
    if payoffs[k + 1] == payoff { options.push(:buy(inspection.name)) }
  }

  Decision { options, payoff }
}

// 0, 1 and each point between at which any two options or any two actions after a result cross,
// best or not, in rising order. The decision can't change anywhere else.
pub fn option_crossings(
  actions: [Action],
  inspections: [Inspection],
  given: [Fraction],
  condition: Size,
) -> List<Fraction> {
  var bends = crossings(actions, given, condition)
  for inspection in inspections {
    for seen in 0..inspection.results.size {
      parts = actions.map(action => Action(action.name, joint(inspection, seen, action.payoffs)))
      for point in crossings(parts, given, condition) { bends.push_unique(point) }
    }
  }

  // From one bend to the next, each option's payoff is a straight line.
  bends.sort_with((a, b) => a.compare(b) < 0)
  payoffs = bends.map(bend => option_payoffs(actions, inspections, shifted(given, condition, bend)))
  var points = copy bends
  for k in 1..bends.size {
    for a in 0..=inspections.size {
      for b in 0..a {
        (early, late) = (payoffs[k - 1][a].sub(payoffs[k - 1][b]), payoffs[k][a].sub(payoffs[k][b]))
        if early.numerator.sign() * late.numerator.sign() >= 0 { continue }
        share = early.div(early.sub(late)) else panic("the leads have opposite signs")
        points.push_unique(bends[k - 1].add(share.mul(bends[k].sub(bends[k - 1]))))
      }
    }
  }

  points.sort_with((a, b) => a.compare(b) < 0)
  points
}
