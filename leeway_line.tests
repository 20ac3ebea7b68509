import ./examples { forecast, insurance, picnic, radar, survey, well }
import ./helpers { chances, inspection_of, number, numbers, ratio, refusal_of, table_of }
import ./model
import ./samples { Draw, Places, Zeros }

expect picnic().leeway_line("rain", chances("50% 50%"))
  == "rent a tent, while rain is between 23.1% and 100.0%"

test "a line has the places that were asked for" {
  odds = chances("10% 90%")
  expect picnic().leeway_line("rain", odds, 0) == "go ahead, while rain is between 0% and 23%"
  expect picnic().leeway_line("sun", odds, 0) == "go ahead, while sun is between 77% and 100%"
  expect picnic().leeway_line("rain", odds, 4)
    == "go ahead, while rain is between 0.0000% and 23.0769%"
  expect picnic().leeway_line("rain", odds, 12)
    == "go ahead, while rain is between 0.000000000000% and 23.076923076923%"
}

test "an end that's exact stays where it is" {
  game =
    Table(["rain", "sun"], [Action("play", numbers("-30 10")), Action("stay home", numbers("0 0"))])
  expect game.leeway_line("rain", chances("10% 90%"))
    == "play, while rain is between 0.0% and 25.0%"
  expect game.leeway_line("rain", chances("1 0"))
    == "stay home, while rain is between 25.0% and 100.0%"
}

test "an end is never rounded past its flip" {
  expect picnic().choose(:expected_value(chances("23.09% 76.91%"))).actions == ["rent a tent"]
  expect picnic().leeway_line("rain", chances("10% 90%"))
    == "go ahead, while rain is between 0.0% and 23.0%"
  expect picnic().leeway_line("rain", chances("50% 50%"), 0)
    == "rent a tent, while rain is between 24% and 100%"
  expect picnic().leeway_line("rain", chances("23.09% 76.91%"), 0)
    == "rent a tent, while rain is between 23.08% and 100.00%"
}

test "a narrow leeway gets more places" {
  payoffs = table_of(["low: -4999 5001", "middle: 0 0", "high: 4996 -5004"])
  expect payoffs.leeway_line("c0", chances("50.02% 49.98%"))
    == "middle, while c0 is between 50.01% and 50.04%"
}

test "a range gets the places that it needs to include the given probability" {
  odds = chances("0.02% 99.98%")
  expect insurance().leeway_line("fire", odds) == "insure, while fire is between 0.01% and 100.00%"
  expect insurance().leeway_line("none", odds) == "insure, while none is between 0.00% and 99.99%"
  expect picnic().leeway_line("rain", chances("23.05% 76.95%"))
    == "go ahead, while rain is between 0.00% and 23.07%"
}

test "a range that has the given probability, even at an end, gets no more places" {
  expect insurance().leeway_line("fire", chances("0.5% 99.5%"))
    == "insure, while fire is between 0.1% and 100.0%"
  expect picnic().leeway_line("rain", chances("23% 77%"), 0)
    == "go ahead, while rain is between 0% and 23%"
}

test "a leeway of any width has a line" {
  payoffs = table_of(["low: -1 0", "middle: 0 0", "high: 1 -1e-4999"])
  odds = Probabilities([number("1e-5000"), number("1").sub(number("1e-5000"))])
  zeros = "0".repeat(4997)
  expect payoffs.leeway_line("c0", odds)
    == "middle, while c0 is between 0.{zeros}0% and 0.{zeros}9%"
}

test "a flip that the places can't show is only about there" {
  expect picnic().leeway_line("rain", chances("3/13 10/13"))
    == "go ahead or rent a tent, while rain is at about 23.1%"

  (payoffs, odds) = (table_of(["b: -7 1", "a: 0 0"]), chances("1/8 7/8"))
  expect payoffs.leeway_line("c0", odds) == "b or a, while c0 is at 12.5%"
  expect payoffs.leeway_line("c0", odds, 0) == "b or a, while c0 is at about 13%"
}

test "a rare flip gets the places that keep it from showing as 0 or 100 percent" {
  expect insurance().leeway_line("fire", chances("0.01% 99.99%"))
    == "insure or bare, while fire is at 0.01%"

  batch = Table(
    ["fault", "fine"],
    [Action("ship", numbers("-1000000 1")), Action("hold", numbers("0 0"))],
  )
  odds = chances("1/1000001 1000000/1000001")
  expect batch.leeway_line("fault", odds) == "ship or hold, while fault is at about 0.0001%"
  expect batch.leeway_line("fine", odds) == "ship or hold, while fine is at about 99.9999%"
}

test "a half goes up, so 0.05% needs no more places, but 99.95% does" {
  (payoffs, odds) = (table_of(["a: -1999 1", "b: 0 0"]), chances("0.05% 99.95%"))
  expect payoffs.leeway_line("c0", odds) == "a or b, while c0 is at about 0.1%"
  expect payoffs.leeway_line("c1", odds) == "a or b, while c1 is at 99.95%"
}

expect table_of(["a: -1 0", "b: 0 0"]).leeway_line("c0", chances("0 1"))
  == "a or b, while c0 is at 0.0%"

test "a flip may be at 0 or 1, and a tie needn't be a flip" {
  payoffs = table_of(["b: 1 0", "a: 1 0", "c: 0 0"])
  expect payoffs.leeway_line("c0", chances("0 1")) == "b or a or c, while c0 is at 0.0%"
  expect payoffs.leeway_line("c1", chances("0 1")) == "b or a or c, while c1 is at 100.0%"
  expect payoffs.leeway_line("c0", chances("1 0")) == "b or a, while c0 is between 0.0% and 100.0%"
}

test "any other number of places is refused" {
  places = each(-1, 13, Int.min_value(), Int.max_value())
  expect picnic().leeway_line("rain", chances("10% 90%"), places) fails InvalidPlaces { places }
}

expect "{InvalidPlaces { places: 13 }}" == "a line can have from 0 to 12 decimal places, not 13"

test "a line refuses what its leeway does, whatever the places" {
  places = each(1, 13)
  expect picnic().leeway_line("snow", chances("10% 90%"), places) fails :unknown_condition("snow")
  expect picnic().leeway_line("rain", chances("1"), places) fails OddsMismatch {
    conditions: 2,
    odds: 1,
  }

  expect table_of(["a: 1"]).leeway_line("c0", chances("1"), places) fails :only_condition
  expect well().leeway_line("dry", chances("1 0 0"), places) fails :needs_proportions
}

test "after a result that settles the condition, only its own line is refused, with the reason" {
  core = inspection_of("core", "0", "dust mud", ["1 0", "0 1", "0 1"])
  outcomes = well().appraise(core, chances("50% 30% 20%")).outcomes
  [dust, mud] =
    outcomes.filter_map(outcome => outcome.after?.probabilities) else panic("both can happen")
  expect dust.list() == numbers("1 0 0")
  expect well().leeway_line("wet", dust) == "leave, while wet is between 0.0% and 58.3%"
  expect well().leeway_line("dry", mud) == "drill, while dry is between 0.0% and 61.1%"

  expect well().leeway_line("dry", dust) fails :needs_proportions
  message = refusal_of(() => well().leeway_line("dry", dust))
  expect message is some(text) and text.contains("a certain condition can't shift")
}

fn decision_line(inspections: [Inspection], odds: Str) -> Text {
  picnic().decision_leeway_line(inspections, "rain", chances(odds))
}

expect picnic().decision_leeway_line([forecast(), radar()], "rain", chances("50% 50%"), 2)
  == `buy "radar", while rain is between 17.65% and 73.33%`

expect decision_line([], "50% 50%") == "act now, while rain is between 0.0% and 100.0%"

expect decision_line([forecast("0")], "2% 98%")
  == `act now or buy "forecast", while rain is between 0.0% and 3.6%`

expect decision_line([forecast("5.3"), radar("10")], "10% 90%")
  == `act now or buy "forecast" or buy "radar", while rain is at 10.0%`

expect well().decision_leeway_line([survey()], "dry", chances("50% 30% 20%"))
  == `buy "survey", while dry is between 45.8% and 69.6%`

test "the decision's line is rounded as the choice's is" {
  expect decision_line([forecast(), radar()], "10% 90%")
    == `buy "forecast", while rain is between 6.1% and 17.6%`
  expect decision_line([radar(), forecast()], "3/17 14/17")
    == `buy "radar" or buy "forecast", while rain is at about 17.6%`
}

test "the decision's range includes the given probability" {
  odds = chances("17.65% 82.35%")
  expect picnic().decision_leeway_line([forecast(), radar()], "rain", odds, each(0, 1))
    == `buy "radar", while rain is between 17.65% and 73.33%`
}

expect decision_line([radar("0.01")], "0.01% 99.99%")
  == `act now or buy "radar", while rain is at 0.01%`

test "the decision's line refuses what its leeway does, and other places" {
  odds = chances("10% 90%")
  expect decision_line([forecast(), forecast()], "10% 90%") fails :repeated_inspection("forecast")
  expect decision_line([], "1") fails OddsMismatch { conditions: 2, odds: 1 }
  expect picnic().decision_leeway_line([], "snow", odds) fails :unknown_condition("snow")
  expect well().decision_leeway_line([survey()], "dry", chances("1 0 0")) fails :needs_proportions

  places = each(-1, 13)
  expect picnic().decision_leeway_line([], "rain", odds, places) fails InvalidPlaces { places }
}

test "a line has each name as it was given" {
  payoffs = Table(["a\nb", "sun"], [Action(`fix or "replace"`, numbers("0 0"))])
  (odds, look) = (chances("10% 90%"), inspection_of(`a" or buy "b`, "0", "x", ["1", "1"]))
  ending = ", while a\nb is between 0.0% and 100.0%"
  expect payoffs.leeway_line("a\nb", odds) == `fix or "replace"` + ending
  expect payoffs.decision_leeway_line([look], "a\nb", odds)
    == `act now or buy "a" or buy "b"` + ending
}

// Reads a line as a person would, and returns its names and some probabilities that it vouches for.
fn read_line(line: Str, condition: Str, given: Fraction) -> (Text, List<Fraction>) {
  (names, ending) = line.cut_text(", while {condition} is ")
  points: List<Fraction> = match (ending else panic("a line has a condition")).words().list() {
    ["at", "about", _] => [given]
    ["at", point] => [number(point)]
    ["between", low, "and", high] => {
      width = number(high).sub(number(low))
      expect width.compare(number("0")) > 0
      expect number(low).compare(given) <= 0 and given.compare(number(high)) <= 0
      numbers("1e-40 1/2").flat_map(
        share => [number(low).add(width.mul(share)), number(high).sub(width.mul(share))].list()
      )
    }
    else => panic("a line has one of three endings")
  }

  (names, points)
}

// Returns the odds as they're given, and as they are at c0's first and last flips, just above the
// first and just below the last. Those two are often between a flip and its rounded end.
fn odds_to_try(given: [Fraction], flips: [Fraction], places: Places) -> List<List<Fraction>> {
  (first, last, hair) = (flips.first_items(1), flips.last_items(1), number("1e-{places + 3}"))
  points = [given[0]].list()
    + first
    + last
    + first.map(flip => flip.add(number("1").sub(flip).mul(hair)))
    + last.map(flip => flip.sub(flip.mul(hair)))
  points.map(point => model.shifted(given, 0, point)).filter(odds => model.can_shift(odds, 0))
}

test "the choice's line is true as it's written" (draw: Draw, places: Places) {
  sample = draw.sample()
  payoffs = sample.payoffs
  if not model.can_shift(sample.probabilities, 0) { return }

  flips = payoffs.flips("c0", Probabilities(sample.probabilities))
  for odds in odds_to_try(sample.probabilities, flips.map(flip => flip.probability), places) {
    (names, points) =
      read_line(payoffs.leeway_line("c0", Probabilities(odds), places), "c0", odds[0])
    for point in points + [odds[0]] {
      expect names
        == model.best(payoffs.actions, model.shifted(odds, 0, point)).actions.join(" or ")
    }
  }
}

test "the decision's line is true as it's written" (draw: Draw, places: Places) {
  sample = draw.sample()
  (payoffs, inspections) = (sample.payoffs, sample.inspections(draw.seed))
  if not model.can_shift(sample.probabilities, 0) { return }

  flips = payoffs.decision_flips(inspections, "c0", Probabilities(sample.probabilities))
  for odds in odds_to_try(sample.probabilities, flips.map(flip => flip.probability), places) {
    line = payoffs.decision_leeway_line(inspections, "c0", Probabilities(odds), places)
    (names, points) = read_line(line, "c0", odds[0])
    for point in points + [odds[0]] {
      best = model.decision(payoffs.actions, inspections, model.shifted(odds, 0, point))
      expect names == best.options.map(option => "{option}").join(" or ")
    }
  }
}

// Tries one more place at a time, until a flip between 0 and 1 is written as neither.
fn plain_ending(flip: Fraction, asked: Places) -> Text {
  var places: Size = asked
  loop {
    nearest = "{flip.mul(number("100")).to_fixed(places)}%"
    if not numbers("0 1").has(number(nearest)) {
      return if number(nearest) == flip { "at {nearest}" } else { "at about {nearest}" }
    }

    places += 1
  }
}

test "a flip near 0 or 1 gets the fewest places that show it's neither" (
  size: u8,
  zeros: Zeros,
  places: Places,
) {
  risk = ratio(Int(size) + 1, each(1000, 997)).mul(number("1e-{zeros}"))
  rest = number("1").sub(risk)
  (payoffs, odds) = (table_of(["ship: -{rest} {risk}", "hold: 0 0"]), Probabilities([risk, rest]))

  // It ties with acting now just where the actions tie.
  look = inspection_of("look", "{risk.mul(rest)}", "bad good", ["1 0", "0 1"])
  for (condition, flip) in [("c0", risk), ("c1", rest)] {
    ending = ", while {condition} is {plain_ending(flip, places)}"
    expect payoffs.leeway_line(condition, odds, places) == "ship or hold{ending}"
    expect payoffs.decision_leeway_line([look], condition, odds, places)
      == "act now or buy \"look\"{ending}"
  }
}

test "when several things are wrong, the decision's line reports them in order" {
  (once, thirds) = ([forecast()], chances("1/3 1/3 1/3"))
  expect line_refusal([forecast(), forecast()], "snow", thirds)
    == `two inspections are named "forecast"`
  expect line_refusal(once, "snow", thirds) == `the table has no condition named "snow"`
  expect line_refusal(once, "rain", thirds) == "the table has 2 conditions, but the odds are for 3"
  expect line_refusal(once, "rain", chances("1/2 1/2"))
    == "a line can have from 0 to 12 decimal places, not 13"
}

test "a second survey can be weighed after the first" {
  first = well().appraise(survey(), chances("50% 30% 20%")).outcomes[0]
  odds = first.after?.probabilities else panic("the result can happen")
  expect first.name == "none" and odds.list() == numbers("30/41 9/41 2/41")
  expect well().decision_leeway_line([survey()], "dry", odds)
    == "act now, while dry is between 57.5% and 100.0%"
  expect well().decision_leeway([survey()], "dry", odds).down?.probability == number("565/983")
  expect well().decision_leeway_line([survey()], "soaking", odds)
    == "act now, while soaking is between 0.0% and 11.6%"
  expect well().decision_leeway([survey()], "soaking", odds).up?.probability == number("31/265")
}

test "a narrow leeway of the decision gets more places" {
  (offer, odds) = ([forecast("16.15")], chances("3/13 10/13"))
  expect picnic().decision_flips(offer, "rain", odds).map(flip => flip.probability)
    == numbers("383/1660 217/940")
  expect picnic().decision_leeway_line(offer, "rain", odds, 0)
    == `buy "forecast", while rain is between 23.073% and 23.085%`
}

test "a free radar ties with acting now only at 0 and 1" {
  expect decision_line([radar("0")], "0 1") == `act now or buy "radar", while rain is at 0.0%`
  expect decision_line([radar("0")], "1 0") == `act now or buy "radar", while rain is at 100.0%`
  expect decision_line([radar("0")], "1/2 1/2")
    == `buy "radar", while rain is between 0.0% and 100.0%`
}

fn line_refusal(inspections: [Inspection], condition: Str, odds: Probabilities) -> Text? {
  refusal_of(() => picnic().decision_leeway_line(inspections, condition, odds, 13))
}
