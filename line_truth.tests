// Reads generated lines back, and checks what they say against the model.

import ./fraction { Fraction }
import ./helpers { number, numbers }
import ./model
import ./odds { Probabilities }
import ./samples { Draw, Places }

// Reads a line as a person would, and returns its names and some probabilities that it vouches for.
fn read_line(line: Str, condition: Str, given: Fraction) -> (Text, List<Fraction>) {
  (names, ending) = line.cut_text(", while {condition} is ")
  points: List<Fraction> = match (ending else panic("a line has a condition")).words().list() {
    ["at", "about", _] => [given]
    ["at", point] => [number(point)]
    ["between", low, "and", high] => {
      width = number(high).sub(number(low))
      expect width.compare(number("0")) > 0
      expect number(low).compare(given) <= 0 and given.compare(number(high)) <= 0
      numbers("1e-40 1/2").flat_map(
        share => [number(low).add(width.mul(share)), number(high).sub(width.mul(share))].list()
      )
    }
    else => panic("a line has one of three endings")
  }

  (names, points)
}

// Returns the odds as they're given, and as they are at c0's first and last flips, just above the
// first and just below the last. Those two are often between a flip and its rounded end.
fn odds_to_try(given: [Fraction], flips: [Fraction], places: Places) -> List<List<Fraction>> {
  (first, last, hair) = (flips.first_items(1), flips.last_items(1), number("1e-{places + 3}"))
  points = [given[0]].list()
    + first
    + last
    + first.map(flip => flip.add(number("1").sub(flip).mul(hair)))
    + last.map(flip => flip.sub(flip.mul(hair)))
  points.map(point => model.shifted(given, 0, point)).filter(odds => model.can_shift(odds, 0))
}

test "the choice's line is true as it's written" (draw: Draw, places: Places) {
  sample = draw.sample()
  table = sample.table
  if not model.can_shift(sample.probabilities, 0) { return }

  flips = table.flips("c0", Probabilities(sample.probabilities))
  for odds in odds_to_try(sample.probabilities, flips.map(flip => flip.probability), places) {
    (names, points) = read_line(table.leeway_line("c0", Probabilities(odds), places), "c0", odds[0])
    for point in points + [odds[0]] {
      expect names == model.best(table.actions, model.shifted(odds, 0, point)).actions.join(" or ")
    }
  }
}

test "the decision's line is true as it's written" (draw: Draw, places: Places) {
  sample = draw.sample()
  (table, inspections) = (sample.table, sample.inspections(draw.seed))
  if not model.can_shift(sample.probabilities, 0) { return }

  flips = table.decision_flips(inspections, "c0", Probabilities(sample.probabilities))
  for odds in odds_to_try(sample.probabilities, flips.map(flip => flip.probability), places) {
    line = table.decision_leeway_line(inspections, "c0", Probabilities(odds), places)
    (names, points) = read_line(line, "c0", odds[0])
    for point in points + [odds[0]] {
      best = model.decision(table.actions, inspections, model.shifted(odds, 0, point))
      expect names == best.options.map(option => "{option}").join(" or ")
    }
  }
}
