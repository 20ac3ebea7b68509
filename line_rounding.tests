// How a line is rounded, and when it gets more places.

import ./examples { forecast, insurance, picnic, radar }
import ./fraction { Fraction }
import ./helpers { inspection_of, number, numbers, odds_of, ratio, table_of }
import ./payoff { Action, Probabilities, Table }
import ./samples { Places, Zeros }

test "a line has the places that were asked for" {
  odds = odds_of("10% 90%")
  expect picnic().leeway_line("rain", odds, 0) == "go ahead, while rain is between 0% and 23%"
  expect picnic().leeway_line("sun", odds, 0) == "go ahead, while sun is between 77% and 100%"
  expect picnic().leeway_line("rain", odds, 4)
    == "go ahead, while rain is between 0.0000% and 23.0769%"
  expect picnic().leeway_line("rain", odds, 12)
    == "go ahead, while rain is between 0.000000000000% and 23.076923076923%"
}

test "an end that's exact stays where it is" {
  game =
    Table(["rain", "sun"], [Action("play", numbers("-30 10")), Action("stay home", numbers("0 0"))])
  expect game.leeway_line("rain", odds_of("10% 90%"))
    == "play, while rain is between 0.0% and 25.0%"
  expect game.leeway_line("rain", odds_of("1 0"))
    == "stay home, while rain is between 25.0% and 100.0%"
}

test "an end is never rounded past its flip" {
  expect picnic().choose(:expected_value(odds_of("23.09% 76.91%"))).actions == ["rent a tent"]
  expect picnic().leeway_line("rain", odds_of("10% 90%"))
    == "go ahead, while rain is between 0.0% and 23.0%"
  expect picnic().leeway_line("rain", odds_of("50% 50%"), 0)
    == "rent a tent, while rain is between 24% and 100%"
  expect picnic().leeway_line("rain", odds_of("23.09% 76.91%"), 0)
    == "rent a tent, while rain is between 23.08% and 100.00%"
}

test "a narrow leeway gets more places" {
  table = table_of(["low: -4999 5001", "middle: 0 0", "high: 4996 -5004"])
  expect table.leeway_line("c0", odds_of("50.02% 49.98%"))
    == "middle, while c0 is between 50.01% and 50.04%"
}

test "a range gets the places that it needs to include the given probability" {
  odds = odds_of("0.02% 99.98%")
  expect insurance().leeway_line("fire", odds) == "insure, while fire is between 0.01% and 100.00%"
  expect insurance().leeway_line("none", odds) == "insure, while none is between 0.00% and 99.99%"
  expect picnic().leeway_line("rain", odds_of("23.05% 76.95%"))
    == "go ahead, while rain is between 0.00% and 23.07%"
}

test "a range that has the given probability, even at an end, gets no more places" {
  expect insurance().leeway_line("fire", odds_of("0.5% 99.5%"))
    == "insure, while fire is between 0.1% and 100.0%"
  expect picnic().leeway_line("rain", odds_of("23% 77%"), 0)
    == "go ahead, while rain is between 0% and 23%"
}

test "a leeway of any width has a line" {
  table = table_of(["low: -1 0", "middle: 0 0", "high: 1 -1e-4999"])
  odds = Probabilities([number("1e-5000"), number("1").sub(number("1e-5000"))])
  zeros = "0".repeat(4997)
  expect table.leeway_line("c0", odds) == "middle, while c0 is between 0.{zeros}0% and 0.{zeros}9%"
}

test "a flip that the places can't show is only about there" {
  expect picnic().leeway_line("rain", odds_of("3/13 10/13"))
    == "go ahead or rent a tent, while rain is at about 23.1%"

  (table, odds) = (table_of(["b: -7 1", "a: 0 0"]), odds_of("1/8 7/8"))
  expect table.leeway_line("c0", odds) == "b or a, while c0 is at 12.5%"
  expect table.leeway_line("c0", odds, 0) == "b or a, while c0 is at about 13%"
}

test "a rare flip gets the places that keep it from showing as 0 or 100 percent" {
  expect insurance().leeway_line("fire", odds_of("0.01% 99.99%"))
    == "insure or bare, while fire is at 0.01%"

  batch = Table(
    ["fault", "fine"],
    [Action("ship", numbers("-1000000 1")), Action("hold", numbers("0 0"))],
  )
  odds = odds_of("1/1000001 1000000/1000001")
  expect batch.leeway_line("fault", odds) == "ship or hold, while fault is at about 0.0001%"
  expect batch.leeway_line("fine", odds) == "ship or hold, while fine is at about 99.9999%"
}

test "a half goes up, so 0.05% needs no more places, but 99.95% does" {
  (table, odds) = (table_of(["a: -1999 1", "b: 0 0"]), odds_of("0.05% 99.95%"))
  expect table.leeway_line("c0", odds) == "a or b, while c0 is at about 0.1%"
  expect table.leeway_line("c1", odds) == "a or b, while c1 is at 99.95%"
}

test "the decision's line is rounded as the choice's is" {
  expect picnic().decision_leeway_line([forecast(), radar()], "rain", odds_of("10% 90%"))
    == `buy "forecast", while rain is between 6.1% and 17.6%`
  expect picnic().decision_leeway_line([radar(), forecast()], "rain", odds_of("3/17 14/17"))
    == `buy "radar" or buy "forecast", while rain is at about 17.6%`
}

test "the decision's range includes the given probability" {
  odds = odds_of("17.65% 82.35%")
  expect picnic().decision_leeway_line([forecast(), radar()], "rain", odds, each(0, 1))
    == `buy "radar", while rain is between 17.65% and 73.33%`
}

test "a narrow leeway of the decision gets more places" {
  (offer, odds) = ([forecast("16.15")], odds_of("3/13 10/13"))
  expect picnic().decision_flips(offer, "rain", odds).map(flip => flip.probability)
    == numbers("383/1660 217/940")
  expect picnic().decision_leeway_line(offer, "rain", odds, 0)
    == `buy "forecast", while rain is between 23.073% and 23.085%`
}

expect picnic().decision_leeway_line([radar("0.01")], "rain", odds_of("0.01% 99.99%"))
  == `act now or buy "radar", while rain is at 0.01%`

// Tries one more place at a time, until a flip between 0 and 1 is written as neither.
fn plain_ending(flip: Fraction, asked: Places) -> Text {
  var places: Size = asked
  loop {
    nearest = "{flip.mul(number("100")).to_fixed(places)}%"
    if not numbers("0 1").has(number(nearest)) {
      return if number(nearest) == flip { "at {nearest}" } else { "at about {nearest}" }
    }

    places += 1
  }
}

test "a flip near 0 or 1 gets the fewest places that show it's neither" (
  size: u8,
  zeros: Zeros,
  places: Places,
) {
  risk = ratio(Int(size) + 1, each(1000, 997)).mul(number("1e-{zeros}"))
  rest = number("1").sub(risk)
  (table, odds) = (table_of(["ship: -{rest} {risk}", "hold: 0 0"]), Probabilities([risk, rest]))

  // It ties with acting now just where the actions tie.
  look = inspection_of("look", "{risk.mul(rest)}", "bad good", ["1 0", "0 1"])
  for (condition, flip) in [("c0", risk), ("c1", rest)] {
    ending = ", while {condition} is {plain_ending(flip, places)}"
    expect table.leeway_line(condition, odds, places) == "ship or hold{ending}"
    expect table.decision_leeway_line([look], condition, odds, places)
      == "act now or buy \"look\"{ending}"
  }
}
