// Puts a leeway in one line of text, with percentages.

part of payoff

const max_places = 12

pub data InvalidPlaces { places: Int }

pub InvalidPlaces is Shown {
  fn text(self) -> Text {
    "a line can have from 0 to {max_places} decimal places, not {@places}"
  }
}

// What a line says of the condition's probability.
type Extent =
  | at(percentages.RoundedPoint)
  | at_about(percentages.RoundedPoint)
  | between(percentages.RoundedRange)

// Returns a line such as "rent a tent, while rain is between 23.1% and 100.0%". The ends are
// rounded inward, and get more places if they would otherwise meet or leave out the given
// probability. At a flip, it ends with "is at 10.0%", or with "is at about 23.1%" if that isn't
// exact. A flip gets more places if it would otherwise be rounded to 0% or 100%.
pub fn Table.leeway_line(
  self,
  condition: Str,
  probabilities: Probabilities,
  places: Int = 1,
) -> Text fails ShiftError | OddsMismatch | InvalidPlaces {
  claim succeeds == (@can_shift(condition, probabilities) and 0 <= places <= 12)
  claim if succeeds
      and @leeway(condition, probabilities) returns leeway
      and ending_of(leeway.down, leeway.up, leeway.probability, places) returns ending {
    result == line_of(leeway.choice.actions, condition, ending)
  }

  // A range includes the given probability, and a flip is at 0 or 1 only if it's exactly there.
  claim if succeeds
      and @leeway(condition, probabilities) returns leeway
      and extent_of(leeway.down, leeway.up, leeway.probability, places) returns extent {
    extent.includes(leeway.probability) and extent.keeps_certainty(leeway.probability)
  }

  // The choice holds wherever the line says that it does.
  claim if succeeds
      and @leeway(condition, probabilities) returns leeway
      and extent_of(leeway.down, leeway.up, leeway.probability, places) returns extent {
    every point: Fraction {
      every shifted: Probabilities {
        if @is_shifted(condition, probabilities, point, shifted) and extent.spans(point) {
          @is_choice(leeway.choice.actions, shifted)
        }
      }
    }
  }

  leeway = @leeway(condition, probabilities)
  ending = ending_of(leeway.down, leeway.up, leeway.probability, places)
  line_of(leeway.choice.actions, condition, ending)
}

// Returns the same line for the decision whether to inspect, such as
// `buy "radar", while rain is between 17.7% and 73.3%`.
pub fn Table.decision_leeway_line(
  self,
  inspections: [Inspection],
  condition: Str,
  probabilities: Probabilities,
  places: Int = 1,
) -> Text fails InspectionError | ShiftError | OddsMismatch | InvalidPlaces {
  claim succeeds
    == (@is_offer(inspections) and @can_shift(condition, probabilities) and 0 <= places <= 12)
  claim if succeeds
      and @decision_leeway(inspections, condition, probabilities) returns leeway
      and ending_of(leeway.down, leeway.up, leeway.probability, places) returns ending {
    result == line_of(names_of(leeway.decision.options), condition, ending)
  }

  // A range includes the given probability, and a flip is at 0 or 1 only if it's exactly there.
  claim if succeeds
      and @decision_leeway(inspections, condition, probabilities) returns leeway
      and extent_of(leeway.down, leeway.up, leeway.probability, places) returns extent {
    extent.includes(leeway.probability) and extent.keeps_certainty(leeway.probability)
  }

  // The decision holds wherever the line says that it does.
  claim if succeeds
      and @decision_leeway(inspections, condition, probabilities) returns leeway
      and extent_of(leeway.down, leeway.up, leeway.probability, places) returns extent {
    every point: Fraction {
      every shifted: Probabilities {
        if @is_shifted(condition, probabilities, point, shifted) and extent.spans(point) {
          @is_decision(inspections, leeway.decision.options, shifted)
        }
      }
    }
  }

  leeway = @decision_leeway(inspections, condition, probabilities)
  ending = ending_of(leeway.down, leeway.up, leeway.probability, places)
  line_of(names_of(leeway.decision.options), condition, ending)
}

fn names_of(options: [Option]) -> List<Text> {
  claim result.size == options.size and every i, option in options { result[i] == option.text() }

  options.map(option => option.text())
}

fn line_of(names: [Text], condition: Str, ending: Str) -> Text {
  claim result.bytes
    == names.join(" or ").bytes + ", while ".bytes + condition.bytes + " is ".bytes + ending.bytes

  "{names.join(" or ")}, while {condition} is {ending}"
}

fn ending_of<F: AtPoint>(down: F?, up: F?, given: Fraction, places: Int) -> Text
    fails InvalidPlaces {
  proved require are_around(down, up, given)
  claim succeeds == (0 <= places <= 12)

  if places < 0 or places > max_places { fail InvalidPlaces { places } }

  match extent_of(down, up, given, places) {
    :at(flip) => "at {percentage(flip.point, flip.places)}"
    :at_about(flip) => "at about {percentage(flip.point, flip.places)}"
    :between(range) =>
      "between {percentage(range.low, range.places)} and {percentage(range.high, range.places)}"
  }
}

fn extent_of<F: AtPoint>(down: F?, up: F?, given: Fraction, places: Size) -> Extent {
  proved require are_around(down, up, given)
  claim every point: Fraction {
    if result.spans(point) { is_within(down, up, point) }
  }

  claim result.includes(given)
  claim result.keeps_certainty(given)
  claim if result is :at(flip) { flip.point.is_ratio(given.top(), given.bottom()) }

  low = down.map(flip => flip.point()) else Fraction.from_int(0)
  high = up.map(flip => flip.point()) else Fraction.from_int(1)
  if low.compare(high) < 0 {
    return :between(percentages.round_inward(low, given, high, places))
  }

  // The ends are only the same at a flip. Its actions don't tie at a number that's merely near it.
  nearest = percentages.round_to_nearest(given, places)
  if nearest.point.compare(given) == 0 { :at(nearest) } else { :at_about(nearest) }
}

// Whether the point is strictly between the two ends that are written.
spec fn Extent.spans(self, point: Fraction) -> Bool {
  self is :between(range) and range.low.is_below(point) and point.is_below(range.high)
}

spec fn Extent.includes(self, given: Fraction) -> Bool {
  if self is :between(range) {
    not given.is_below(range.low) and not range.high.is_below(given)
  }
}

// Whether a flip is shown as impossible, or as certain, just if it is.
spec fn Extent.keeps_certainty(self, given: Fraction) -> Bool {
  match self {
    :at(flip) | :at_about(flip) => percentages.is_as_certain(flip.point, given)
    :between(_) => true
  }
}
