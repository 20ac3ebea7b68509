// Decides whether to act now, or to buy an inspection first.

part of payoff

// Acting now is one option, whichever action it takes. Each other holds an inspection's name.
pub type Option = act_now | buy(Text)

pub Option is Shown {
  fn text(self) -> Text {
    match self {
      :act_now => "act now"
      :buy(name) => "buy \"{name}\""
    }
  }
}

// All the options that tie for best, with acting now first and the rest in the list's order, and
// the expected payoff that they share, after costs.
pub data Decision { options: List<Option>, payoff: Fraction }

// Picks the best of acting now and buying one of the inspections, by expected value.
pub fn Table.decide(self, inspections: [Inspection], probabilities: Probabilities) -> Decision
    fails InspectionError | OddsMismatch {
  @check_offer(inspections)
  @check_odds(probabilities.weights.size)

  payoffs = List.filled_by(inspections.size + 1, at => @payoff_of(inspections, at, probabilities))
  best = fraction.highest(payoffs)
  is_best = payoffs.map(payoff => payoff.compare(best) == 0)
  Decision { options: marked_options(inspections, is_best), payoff: best }
}

fn Table.check_offer(self, inspections: [Inspection]) fails InspectionError {
  if first_repeat(inspections.map(each => each.name)) is some(name) {
    fail :repeated_inspection(name)
  }

  for inspection in inspections { @check_fit(inspection) }
}

// Options go by their positions: acting now is at 0, and the inspections follow it.
fn Table.payoff_of(
  self,
  inspections: [Inspection],
  option: Size,
  probabilities: Probabilities,
) -> Fraction {
  if option == 0 {
    return @mean(@best_sum(probabilities.weights), probabilities.total)
  }

  @payoff_with(inspections[option - 1], probabilities)
}

fn marked_options(inspections: [Inspection], marks: [Bool]) -> List<Option> {
  positions = List.filled_by(marks.size, at => at).filter(at => marks[at])
  positions.map(at => if at == 0 { Option.act_now } else { Option.buy(inspections[at - 1].name) })
}
