import ./helpers { numbers }

test "a table keeps what it's given" {
  actions: List<Action> = [Action("wait", numbers("-1/3 0.25")), Action("go", numbers("2 -1e30"))]
  table = Table(["wet", "dry"], actions)
  expect table.conditions == ["wet", "dry"] and table.actions == actions
}

test "a table that can't be read one way is refused" {
  (wait, go) = (Action("wait", numbers("1 2")), Action("go", numbers("3 0")))
  expect Table([], [wait]) fails :no_conditions
  expect Table(["wet", "dry"], []) fails :no_actions
  expect Table(["wet", "wet"], [wait]) fails :repeated_condition("wet")
  expect Table(["wet", "dry"], [go, wait, go]) fails :repeated_action("go")

  misfit = Action("run", numbers(each("", "1", "1 2 3")))
  expect Table(["wet", "dry"], [wait, misfit]) fails :wrong_payoff_count("run")
}

test "when several things are wrong with a table, they're reported in order" {
  twins: List<Action> = [Action("go", numbers("1")), Action("go", numbers("1 2"))]
  expect Table(["rain", "rain"], []) fails :no_actions
  expect Table(["rain", "rain"], twins) fails :repeated_condition("rain")
  expect Table(["rain", "sun"], twins) fails :repeated_action("go")
}

test "a refusal says what's wrong with the table" {
  expect "{TableError.no_conditions}" == "the table has no conditions"
  expect "{TableError.no_actions}" == "the table has no actions"
  expect "{TableError.repeated_condition("wet")}" == `two conditions are named "wet"`
  expect "{TableError.repeated_action("go")}" == `two actions are named "go"`
  expect "{TableError.wrong_payoff_count("go")}"
    == `"go" doesn't have one payoff for each condition`
}

test "names that differ only in case are different" {
  actions: List<Action> = [Action("Go", numbers("1 0")), Action("go", numbers("0 1"))]
  flips = Table(["Rain", "rain"], actions).flips("rain")
  expect flips.size == 1 and flips[0].below == ["Go"] and flips[0].above == ["go"]
}
