import ./helpers { table_of }
import ./model
import ./samples { Draw }

fn names(table: Table) -> List<Text> { table.actions.map(action => action.name) }

fn routes() -> Table {
  table_of(["slow: 0 1/2", "matched: 1 2", "fast: 1 3", "twin: 1 3", "risky: -5 9"])
}

expect names(routes().without_dominated()) == ["matched", "fast", "twin", "risky"]
expect names(routes().without_dominated(:weak)) == ["fast", "twin", "risky"]

test "a weakly dominated action still ties until it's removed" {
  expect routes().choose(:worst_case).actions == ["matched", "fast", "twin"]
  expect routes().without_dominated(:weak).choose(:worst_case).actions == ["fast", "twin"]
}

test "payoffs that fit in an Int are compared exactly with those that don't" {
  table = table_of([
    "least: 9223372036854775806 -9223372036854775809",
    "fits: 9223372036854775807 -9223372036854775808",
    "over: 9223372036854775808 -9223372036854775808",
  ])

  expect names(table.without_dominated(:strict)) == ["fits", "over"]
  expect names(table.without_dominated(:weak)) == ["over"]
}

test "removal agrees with the model" (draw: Draw) {
  sample = draw.sample()
  table = sample.table
  all = table.actions
  expect table.without_dominated(:strict).actions == all.filter(
    action => not all.any(other => model.losses(action, other) == table.conditions.size)
  )
  expect table.without_dominated(:weak).actions == all.filter(
    action => not all.any(
      other => model.losses(action, other) > 0 and model.losses(other, action) == 0
    )
  )
}

test "removal changes no best score, and strict removal no choice" (draw: Draw) {
  sample = draw.sample()
  table = sample.table
  for criterion in sample.criteria() {
    choice = table.choose(criterion)
    expect table.without_dominated(:strict).choose(criterion) == choice
    expect table.without_dominated(:weak).choose(criterion).score == choice.score
  }
}
