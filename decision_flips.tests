import ./examples { forecast, picnic, radar, survey, well }
import ./helpers { inspection_of, number, numbers, odds_of, table_of }
import ./model
import ./samples { Draw }

fn outline(flips: [DecisionFlip]) -> List<Text> {
  flips.map(flip => {
    (below, tied, above) = (names(flip.below), names(flip.tied), names(flip.above))
    "{below} < {flip.probability}: {tied} for {flip.payoff} < {above}"
  })
}

fn names(options: [Option]) -> Text {
  options.map(option => if option is :buy(name) { name } else { "now" }).join("+")
}

fn for_rain(inspections: [Inspection]) -> List<Text> {
  outline(picnic().decision_flips(inspections, "rain", odds_of("10% 90%")))
}

expect for_rain([]) == []

expect for_rain([forecast(), radar()]) == [
  "now < 5/83: now+forecast for 7500/83 < forecast",
  "forecast < 3/17: forecast+radar for 1384/17 < radar",
  "radar < 11/15: now+radar for 48 < now",
]

test "three options tie at one point" {
  expect for_rain([forecast("5.3"), radar("10")])
    == ["now < 1/10: now+forecast+radar for 84 < radar", "radar < 2/3: now+radar for 50 < now"]
}

test "a free forecast ties along whole stretches, with no flip at 0 or 1" {
  expect for_rain([forecast("0")]) == [
    "now+forecast < 3/83: now+forecast for 7820/83 < forecast",
    "forecast < 27/47: now+forecast for 2480/47 < now+forecast",
  ]
}

test "a forecast that only touches makes a flip" {
  expect for_rain([forecast("210/13")]) == ["now < 3/13: now+forecast for 820/13 < now"]
  expect for_rain([forecast("{number("210/13").add(number("1e-40"))}")]) == []
}

test "a free radar ties only at 0 and 1, which are flips with one side" {
  expect for_rain([radar("0")])
    == [" < 0: now+radar for 100 < radar", "radar < 1: now+radar for 40 < "]
}

test "the other conditions keep their proportions" {
  flips = well().decision_flips([survey()], "dry", odds_of("50% 30% 20%"))
  expect outline(flips)
    == ["now < 27/59: now+survey for 1630/59 < survey", "survey < 39/56: now+survey for 0 < now"]
  expect flips[0].probabilities.list() == numbers("27/59 96/295 64/295")
}

test "two conditions need no probabilities" {
  expect outline(picnic().decision_flips([forecast()], "rain")) == for_rain([forecast()])
}

test "the refusals are those of flips and of decide" {
  sure = inspection_of("sure", "0", "yes", ["1"])
  expect well().decision_flips([survey()], "dry") fails :needs_proportions
  expect well().decision_flips([survey()], "dry", odds_of("1 0 0")) fails :needs_proportions
  expect table_of(["a: 1"]).decision_flips([sure], "c0") fails :only_condition
  expect picnic().decision_flips([], "Rain") fails :unknown_condition("Rain")
  expect picnic().decision_flips([], "rain", odds_of("1")) fails OddsMismatch {
    conditions: 2,
    odds: 1,
  }

  expect for_rain([forecast(), forecast()]) fails :repeated_inspection("forecast")
  expect for_rain([survey()]) fails :wrong_condition_count("survey")
}

test "the flips are just where the model's decision changes" (draw: Draw) {
  set_time_limit(120s)
  sample = draw.sample()
  (table, given, inspections) = (sample.table, sample.probabilities, sample.inspections(draw.seed))
  column = Int(draw.seed % u64(given.size))
  condition = table.conditions[column]
  if not model.can_shift(given, column) {
    expect table.decision_flips(inspections, condition, Probabilities(given)) fails ShiftError(_)
    return
  }

  var flips = table.decision_flips(inspections, condition, Probabilities(given))
  points = model.option_crossings(table.actions, inspections, given, column)
  between = List.filled_by(points.size - 1, k => {
    middle = points[k].add(points[k + 1]).mul(number("1/2"))
    model.decision(table.actions, inspections, model.shifted(given, column, middle)).options
  })

  for k, point in points {
    there = model.shifted(given, column, point)
    best = model.decision(table.actions, inspections, there)
    (below, above) = (between.get(k - 1) else [], between.get(k) else [])
    if [below, above].all(side => side.is_empty() or side == best.options) { continue }

    flip = flips.remove(0)
    expect flip.probability == point and flip.probabilities.list() == there
    expect flip.tied == best.options and flip.payoff == best.payoff
    expect flip.below == below and flip.above == above
  }

  expect flips.is_empty()
}
