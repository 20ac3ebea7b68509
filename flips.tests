import ./examples { batches, well }
import ./helpers { number, numbers, odds_of, table_of }
import ./model
import ./samples { Draw }

fn outline(flips: [Flip]) -> List<Text> {
  flips.map(
    flip => "{flip.below.join("+")} < {flip.probability}: {flip.tied.join("+")} < {flip.above.join("+")}"
  )
}

test "two conditions need no probabilities" {
  flips = batches().flips("c0")
  expect outline(flips)
    == ["ship < 1/22: ship+inspect < inspect", "inspect < 1/2: inspect+scrap < scrap"]
  expect flips.map(flip => flip.payoff) == numbers("600/11 0")
  expect batches().flips("c1").map(flip => flip.probability) == numbers("1/2 21/22")
  expect outline(batches().flips("c0", odds_of(each("1 0", "0 1", "0.3 0.7")))) == outline(flips)
}

test "the other conditions keep their proportions" {
  flips = table_of(["safe: 10 10 10", "bold: -20 8 40"]).flips("c0", odds_of("0.2 0.6 0.2"))
  expect outline(flips) == ["bold < 1/6: safe+bold < safe"]
  expect flips[0].probabilities.list() == numbers("1/6 5/8 5/24")
}

test "a condition that's ruled out can still shift" {
  odds = odds_of("60% 40% 0")
  flips = well().flips("soaking", odds)
  expect outline(flips) == ["leave < 11/111: drill+leave < drill"]
  expect flips[0].probabilities.list() == numbers("20/37 40/111 11/111")
  expect well().leeway_line("soaking", odds) == "leave, while soaking is between 0.0% and 9.9%"
}

test "actions that always tie flip together, and one that only touches is tied" {
  table = table_of(["a: 0 2", "touch: 1 1", "b: 2 0", "twin: 0 2"])
  expect outline(table.flips("c0")) == ["a+twin < 1/2: a+touch+b+twin < b"]
}

test "a tie at 0 or 1 is a flip with one side" {
  table = table_of(["good: 1 1", "early: 0 1", "late: 1 0"])
  expect outline(table.flips("c0")) == [" < 0: good+early < good", "good < 1: good+late < "]
}

test "removing a weakly dominated action can remove a flip" {
  table = Table(
    ["a", "b"],
    [Action("x", numbers("1 0")), Action("y", numbers("1 1")), Action("z", numbers("0 3"))],
  )
  expect outline(table.flips("a")) == ["z < 2/3: y+z < y", "y < 1: x+y < "]

  kept = table.without_dominated(:weak)
  expect kept.actions.map(action => action.name) == ["y", "z"]
  expect outline(kept.flips("a")) == ["z < 2/3: y+z < y"]
}

test "a choice that never changes has no flips" {
  expect table_of(["best: 5 5", "twin: 5 5", "a: 0 1", "b: 1 0"]).flips("c0").is_empty()
}

test "flips that floats would merge are both found" {
  nearly_one = number("1").add(number("1e-40"))
  flips = table_of(["a: 0 2", "sliver: {nearly_one} {nearly_one}", "b: 2 0"]).flips("c0")
  expect flips.size == 2 and flips[1].probability.sub(flips[0].probability) == number("1e-40")
}

test "a shift that has no one meaning is refused" {
  three = table_of(["a: 1 2 3"])
  expect three.flips("c0") fails :needs_proportions
  expect three.flips("c0", odds_of("1 0 0")) fails :needs_proportions
  expect table_of(["a: 1"]).flips("c0") fails :only_condition
  expect batches().flips("C0") fails :unknown_condition("C0")
  expect batches().flips("c0", odds_of("0 0 1")) fails OddsMismatch { conditions: 2, odds: 3 }
}

test "a refusal says what's wrong with the shift" {
  expect "{ShiftError.unknown_condition("fog")}" == `the table has no condition named "fog"`
  expect "{ShiftError.only_condition}" == "the probability of a table's only condition can't shift"
  expect "{ShiftError.needs_proportions}"
    == "the other conditions need probabilities, and these can't all be 0, so a certain condition can't shift"
}

test "the flips are just where the model's choice changes" (draw: Draw) {
  sample = draw.sample()
  (table, given) = (sample.table, sample.probabilities)
  for column, condition in table.conditions {
    if not model.can_shift(given, column) {
      expect table.flips(condition, Probabilities(given)) fails ShiftError(_)
      continue
    }

    var flips = table.flips(condition, Probabilities(given))
    points = model.crossings(table.actions, given, column)
    between = List.filled_by(points.size - 1, k => {
      middle = points[k].add(points[k + 1]).mul(number("1/2"))
      model.best(table.actions, model.shifted(given, column, middle)).actions
    })

    for k, point in points {
      there = model.shifted(given, column, point)
      best = model.best(table.actions, there)
      (below, above) = (between.get(k - 1) else [], between.get(k) else [])
      if best.actions == below or best.actions == above { continue }

      flip = flips.remove(0)
      expect flip.probability == point and flip.probabilities.list() == there
      expect flip.tied == best.actions and flip.payoff == best.score
      expect flip.below == below and flip.above == above
    }

    expect flips.is_empty()
  }
}
