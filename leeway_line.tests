// What the choice's line says. The other rules for lines are in the files named line_*.tests.

import ./examples { picnic }
import ./helpers { inspection_of, numbers, odds_of, table_of }

expect picnic().leeway_line("rain", odds_of("50% 50%"))
  == "rent a tent, while rain is between 23.1% and 100.0%"

expect table_of(["a: -1 0", "b: 0 0"]).leeway_line("c0", odds_of("0 1"))
  == "a or b, while c0 is at 0.0%"

test "a flip may be at 0 or 1, and a tie needn't be a flip" {
  table = table_of(["b: 1 0", "a: 1 0", "c: 0 0"])
  expect table.leeway_line("c0", odds_of("0 1")) == "b or a or c, while c0 is at 0.0%"
  expect table.leeway_line("c1", odds_of("0 1")) == "b or a or c, while c1 is at 100.0%"
  expect table.leeway_line("c0", odds_of("1 0")) == "b or a, while c0 is between 0.0% and 100.0%"
}

test "a line has each name as it was given" {
  table = Table(["a\nb", "sun"], [Action(`fix or "replace"`, numbers("0 0"))])
  (odds, look) = (odds_of("10% 90%"), inspection_of(`a" or buy "b`, "0", "x", ["1", "1"]))
  ending = ", while a\nb is between 0.0% and 100.0%"
  expect table.leeway_line("a\nb", odds) == `fix or "replace"` + ending
  expect table.decision_leeway_line([look], "a\nb", odds)
    == `act now or buy "a" or buy "b"` + ending
}
