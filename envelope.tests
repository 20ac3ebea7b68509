import ./helpers { ramps_of, numbers }

fn turns_of(pairs: [(Int, Int)]) -> List<Fraction> { turns(ramps_of(pairs)).map(top => top.point) }

expect turns_of([(1, 2)]) == []
expect turns_of([(0, 3), (2, -3)]) == numbers("1/3")
expect turns_of([(0, 10), (6, 0), (10, -10)]) == numbers("2/5 3/5")

test "ramps that never meet at the top from 0 to 1 make no turn" {
  expect turns_of([(1, 2), (1, 2), (0, 2)]) == []
  expect turns_of([(3, 0), (0, 2), (2, -5)]) == []
  expect turns_of([(9, 0), (0, 2), (2, -2)]) == []
}

test "ramps that meet at an end make a turn there" {
  expect turns_of([(2, 0), (2, -1), (0, 2)]) == numbers("0 1")
}

test "three ramps through one point make one turn" {
  expect turns_of([(2, -2), (1, 0), (0, 2)]) == numbers("1/2")
}
