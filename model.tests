// The textbook definitions, in plain fractions. They share only Fraction with the package.

import ./fraction { Fraction }
import ./payoff { Action, Choice }

pub fn least(numbers: [Fraction]) -> Fraction {
  numbers.first_where(a => numbers.all(b => a.compare(b) <= 0)) else panic("there are no numbers")
}

pub fn most(numbers: [Fraction]) -> Fraction {
  numbers.first_where(a => numbers.all(b => a.compare(b) >= 0)) else panic("there are no numbers")
}

pub fn total(numbers: [Fraction]) -> Fraction {
  var sum = Fraction.from_int(0)
  for number in numbers { sum = sum.add(number) }
  sum
}

pub fn mean(probabilities: [Fraction], numbers: [Fraction]) -> Fraction {
  total(List.filled_by(numbers.size, j => probabilities[j].mul(numbers[j])))
}

pub fn regrets(actions: [Action]) -> List<List<Fraction>> {
  actions.map(
    action => List.filled_by(
      action.payoffs.size,
      j => most(actions.map(other => other.payoffs[j].sub(action.payoffs[j]))),
    )
  )
}

// Counts the conditions under which one action pays less than another.
pub fn losses(action: Action, other: Action) -> Int {
  List
    .filled_by(action.payoffs.size, j => action.payoffs[j].compare(other.payoffs[j]))
    .count(order => order < 0)
}

// The actions that have this score.
pub fn choice(actions: [Action], scores: [Fraction], score: Fraction) -> Choice {
  var names = List<Text>()
  for i, action in actions {
    if scores[i] == score { names.push(action.name) }
  }

  Choice { actions: names, score }
}
