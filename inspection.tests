import ./helpers { inspection_of, number, numbers, refusal_of }

test "an inspection keeps what it's given" {
  cost = each("0", "2/7", "1e30")
  look = inspection_of("forecast", cost, "wet Wet", ["80% 20%", "1/3 2/3", "0 1"])
  expect look.name == "forecast" and look.cost == number(cost) and look.results == ["wet", "Wet"]
  expect look.chances == [numbers("4/5 1/5"), numbers("1/3 2/3"), numbers("0 1")]
}

fn refusal(cost: Str, results: Str, rows: [Str]) -> Text? {
  refusal_of(() => inspection_of("forecast", cost, results, rows))
}

expect refusal("0", "nothing", ["1", "1"]) is none

expect refusal("-2", "wet fine", ["80% 20%", "10% 90%"])
  == "an inspection can't cost -2, which is less than 0"

expect refusal("2", "", ["", ""]) == "the inspection has no results"
expect refusal("2", "wet wet", ["80% 20%", "10% 90%"]) == `two results are named "wet"`

expect refusal("2", "wet fine", ["80% 19.9%", "10% 90%"])
  == "under condition 1, the probabilities add up to 999/1000, and not to 1"

expect refusal("2", "wet fine", ["80% 20%", "-10% 110%"])
  == "under condition 2, -1/10 isn't a probability, from 0 to 1"

test "each condition needs one chance for each result" {
  expect refusal("2", "wet fine", ["80% 20%", each("", "1", "10% 90% 0")])
    == "condition 2 doesn't have one chance for each result"
}

test "a refusal holds what was wrong" {
  expect inspection_of("a", "-1e-40", "x", ["1"]) fails :negative_cost(_)
  expect inspection_of("a", "0", "x y", ["1 0", "1 1e-40"]) fails :wrong_chances(1, :wrong_total(_))
}
