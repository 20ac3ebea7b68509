// Decides whether to act now, or to buy an inspection first.

part of payoff

// Acting now is one option, whichever action it takes. Each other holds an inspection's name.
pub type Option = act_now | buy(Text)

pub Option is Shown {
  fn text(self) -> Text {
    match self {
      :act_now => "act now"
      :buy(name) => "buy \"{name}\""
    }
  }
}

// All the options that tie for best, with acting now first and the rest in the list's order, and
// the expected payoff that they share, after costs.
pub data Decision { options: List<Option>, payoff: Fraction }

// Picks the best of acting now and buying one of the inspections, by expected value.
pub fn Table.decide(self, inspections: [Inspection], probabilities: Probabilities) -> Decision
    fails InspectionError | OddsMismatch {
  claim succeeds == (@is_offer(inspections) and probabilities.weights.size == @conditions.size)
  claim if succeeds {
    @is_decision(inspections, result.options, probabilities)
      and @is_best_payoff(inspections, result.payoff, probabilities)
      and is_option_list(inspections, result.options)
      and result.options.size > 0
  }

  @check_offer(inspections)
  @check_odds(probabilities.weights.size)

  payoffs = List.filled_by(inspections.size + 1, at => @payoff_of(inspections, at, probabilities))
  best = fraction.highest(payoffs)
  prove every at, payoff in payoffs {
    every k, other in payoffs {
      payoff.is_below(other) == @pays_less(inspections, at, k, probabilities)
    }
  } by {
    payoffs_keep_order(self, inspections, probabilities, at, payoff, k, other)
  }

  prove every payoff in payoffs { (payoff == best) == not payoff.is_below(best) } by {
    payoff.equals_by_value(best)
  }

  is_best = payoffs.map(payoff => payoff == best)
  Decision { options: marked_options(inspections, is_best), payoff: best }
}

fn Table.check_offer(self, inspections: [Inspection]) fails InspectionError {
  claim succeeds == @is_offer(inspections)

  if first_repeat(inspections.map(each => each.name)) is some(name) {
    fail :repeated_inspection(name)
  }

  for inspection in inspections { @check_fit(inspection) }
}

// Options go by their positions: acting now is at 0, and the inspections follow it.
fn Table.payoff_of(
  self,
  inspections: [Inspection],
  option: Size,
  probabilities: Probabilities,
) -> Fraction {
  proved require @is_offer(inspections) and option <= inspections.size
  proved require probabilities.weights.size == @conditions.size
  claim @pays(inspections, option, probabilities, result)

  if option == 0 {
    return @mean(@best_sum(probabilities.weights), probabilities.total)
  }

  @payoff_with(inspections[option - 1], probabilities)
}

fn marked_options(inspections: [Inspection], marks: [Bool]) -> List<Option> {
  proved require marks.size == inspections.size + 1
    and are_distinct(inspections.map(each => each.name))
  claim are_marked(inspections, result, marks)

  positions = List.filled_by(marks.size, at => at).filter(at => marks[at])
  positions.map(at => if at == 0 { Option.act_now } else { Option.buy(inspections[at - 1].name) })
}

spec fn Table.is_offer(self, inspections: [Inspection]) -> Bool {
  are_distinct(inspections.map(each => each.name))
    and every inspection in inspections { inspection.chances.size == @conditions.size }
}

spec fn option_at(inspections: [Inspection], at: Int) -> Option {
  if 0 < at <= inspections.size { :buy(inspections[at - 1].name) } else { :act_now }
}

// They're some of the options, once each, with acting now first and the rest in the list's order.
spec fn is_option_list(inspections: [Inspection], options: [Option]) -> Bool {
  opaque
  (every option in options {
    any at in 0..=inspections.size { option_at(inspections, at) == option }
  })
    and every k in 1..options.size {
      every i in 0..=inspections.size {
        every j in 0..=inspections.size {
          if option_at(inspections, i) == options[k - 1]
              and option_at(inspections, j) == options[k] {
            i < j
          }
        }
      }
    }
}

spec fn are_marked(inspections: [Inspection], options: [Option], marks: [Bool]) -> Bool {
  is_option_list(inspections, options)
    and marks.size == inspections.size + 1
    and every at, mark in marks { options.has(option_at(inspections, at)) == mark }
}

// An option's expected payoff after costs, as a sum over `option_denominator`.
spec fn Table.option_sum(
  self,
  inspections: [Inspection],
  at: Int,
  probabilities: Probabilities,
) -> Int {
  if 0 < at <= inspections.size {
    @net(inspections[at - 1], probabilities)
  } else {
    @best_weighted(probabilities.weights)
  }
}

spec fn option_denominator(inspections: [Inspection], at: Int) -> Int {
  claim result > 0

  if 0 < at <= inspections.size { inspections[at - 1].denominator.value() } else { 1 }
}

spec fn Table.pays(
  self,
  inspections: [Inspection],
  at: Int,
  probabilities: Probabilities,
  payoff: Fraction,
) -> Bool {
  @is_mean(
    payoff,
    @option_sum(inspections, at, probabilities),
    option_denominator(inspections, at),
    probabilities,
  )
}

spec fn Table.pays_less(
  self,
  inspections: [Inspection],
  at: Int,
  other: Int,
  probabilities: Probabilities,
) -> Bool {
  opaque
  @option_sum(inspections, at, probabilities) * option_denominator(inspections, other)
    < @option_sum(inspections, other, probabilities) * option_denominator(inspections, at)
}

spec fn Table.is_best_option(
  self,
  inspections: [Inspection],
  at: Int,
  probabilities: Probabilities,
) -> Bool {
  every other in 0..=inspections.size { not @pays_less(inspections, at, other, probabilities) }
}

// They're the options that no other is expected to pay more than.
spec fn Table.is_decision(
  self,
  inspections: [Inspection],
  options: [Option],
  probabilities: Probabilities,
) -> Bool {
  every at in 0..=inspections.size {
    options.has(option_at(inspections, at)) == @is_best_option(inspections, at, probabilities)
  }
}

// Each of the best options is expected to pay exactly this.
spec fn Table.is_best_payoff(
  self,
  inspections: [Inspection],
  payoff: Fraction,
  probabilities: Probabilities,
) -> Bool {
  every at in 0..=inspections.size {
    if @is_best_option(inspections, at, probabilities) {
      @pays(inspections, at, probabilities, payoff)
    }
  }
}

proof fn payoffs_keep_order(
  table: Table,
  inspections: [Inspection],
  probabilities: Probabilities,
  at: Int,
  payoff: Fraction,
  other: Int,
  other_payoff: Fraction,
) {
  require table.pays(inspections, at, probabilities, payoff)
  require table.pays(inspections, other, probabilities, other_payoff)
  claim payoff.is_below(other_payoff) == table.pays_less(inspections, at, other, probabilities)

  means_keep_order(
    table,
    probabilities,
    payoff,
    table.option_sum(inspections, at, probabilities),
    option_denominator(inspections, at),
    other_payoff,
    table.option_sum(inspections, other, probabilities),
    option_denominator(inspections, other),
  )
}
