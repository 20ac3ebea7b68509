import ./helpers { number, numbers, odds_of }

fn shifted(given: Str, condition: Size, point: Str) -> List<Fraction>? {
  (try odds_of(given).shift(condition)).at(number(point)).list()
}

expect shifted("0.2 0.6 0.2", 0, "1/2") == numbers("1/2 3/8 1/8")
expect shifted("0.2 0.6 0.2", 1, "0") == numbers("1/2 0 1/2")
expect shifted("0.2 0.6 0.2", 2, "1") == numbers("0 0 1")
expect shifted("0.2 0.6 0.2", 2, "0.2") == numbers("0.2 0.6 0.2")
expect shifted("0 0 1", 0, "1/3") == numbers("1/3 0 2/3")
expect shifted("0 0 1", 2, "1/3") is none

expect Shift.between_two(0).at(number("1/3")).list() == numbers("1/3 2/3")
expect Shift.between_two(1).at(number("1/3")).list() == numbers("2/3 1/3")
