// The textbook definitions, in plain fractions. They share only Fraction with the package.

import ./fraction { Fraction }
import ./payoff { Action, Bounds, Choice }

pub fn least(numbers: [Fraction]) -> Fraction {
  numbers.first_where(a => numbers.all(b => a.compare(b) <= 0)) else panic("there are no numbers")
}

pub fn most(numbers: [Fraction]) -> Fraction {
  numbers.first_where(a => numbers.all(b => a.compare(b) >= 0)) else panic("there are no numbers")
}

pub fn total(numbers: [Fraction]) -> Fraction {
  var sum = Fraction.from_int(0)
  for number in numbers { sum = sum.add(number) }
  sum
}

pub fn mean(probabilities: [Fraction], numbers: [Fraction]) -> Fraction {
  total(List.filled_by(numbers.size, j => probabilities[j].mul(numbers[j])))
}

pub fn regrets(actions: [Action]) -> List<List<Fraction>> {
  actions.map(
    action => List.filled_by(
      action.payoffs.size,
      j => most(actions.map(other => other.payoffs[j].sub(action.payoffs[j]))),
    )
  )
}

// The corners of the region that the ranges allow, at each of which all the probabilities but one
// are at a bound. A mean is at its lowest and its highest at a corner.
pub fn corners(bounds: [Bounds]) -> List<List<Fraction>> {
  var found = List<List<Fraction>>()
  for free, range in bounds {
    for highs in 0..(1 << bounds.size) {
      var corner = List.filled_by(bounds.size, j => if (highs >> j) % 2 == 1 {
        bounds[j].high
      } else {
        bounds[j].low
      })

      corner[free] = corner[free].add(Fraction.from_int(1)).sub(total(corner))
      if range.low.compare(corner[free]) <= 0 and corner[free].compare(range.high) <= 0 {
        found.push_unique(corner)
      }
    }
  }

  found
}

// Counts the conditions under which one action pays less than another.
pub fn losses(action: Action, other: Action) -> Int {
  List
    .filled_by(action.payoffs.size, j => action.payoffs[j].compare(other.payoffs[j]))
    .count(order => order < 0)
}

// The actions that have this score.
pub fn choice(actions: [Action], scores: [Fraction], score: Fraction) -> Choice {
  var names = List<Text>()
  for i, action in actions {
    if scores[i] == score { names.push(action.name) }
  }

  Choice { actions: names, score }
}
