import ./helpers { numbers }

test "a table keeps what it's given" {
  actions: List<Action> = [Action("wait", numbers("-1/3 0.25")), Action("go", numbers("2 -1e30"))]
  payoffs = Table(["wet", "dry"], actions)
  expect payoffs.conditions == ["wet", "dry"] and payoffs.actions == actions
}

test "a table that can't be read one way is refused" {
  (wait, go) = (Action("wait", numbers("1 2")), Action("go", numbers("3 0")))
  expect Table([], [wait]) fails :no_conditions
  expect Table(["wet", "dry"], []) fails :no_actions
  expect Table(["wet", "wet"], [wait]) fails :repeated_condition("wet")
  expect Table(["wet", "dry"], [go, wait, go]) fails :repeated_action("go")

  misfit = Action("run", numbers(each("", "1", "1 2 3")))
  expect Table(["wet", "dry"], [wait, misfit]) fails :wrong_payoff_count("run")
}
