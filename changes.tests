import ./helpers { ramps_of }

// The curves are named a, b, c and so on.
fn changes_of(curves: [List<(Int, Int)>]) -> List<Text> {
  changes(curves.map(ramps_of))
    .map(each => "{names(each.below)} < {each.point}: {names(each.tied)} < {names(each.above)}")
}

fn names(marks: [Bool]) -> Text {
  List.filled_by(marks.size, c => if marks[c] { "abcd"[c..c + 1] } else { "" }).join("")
}

expect changes_of([[(2, -3)], [(0, 3)]]) == ["a < 1/3: ab < b"]

test "a turn within the same curves is no change" {
  expect changes_of([[(2, -4), (-2, 4)]]) == []
  expect changes_of([[(2, -4), (-2, 4)], [(-2, 4), (2, -4)], [(-1, 0)]]) == []
}

test "a curve that only touches makes a change" {
  expect changes_of([[(2, -4), (-2, 4)], [(0, 0)]]) == ["a < 1/2: ab < a"]
}

test "a tie along a stretch makes a change at each end" {
  expect changes_of([[(0, 0)], [(1, -4), (0, 0), (-3, 4)]])
    == ["b < 1/4: ab < ab", "ab < 3/4: ab < b"]
}

test "a tie at 0 or 1 is a change only if it doesn't go on" {
  expect changes_of([[(0, 0)], [(0, -1), (-1, 1)]]) == [" < 0: ab < a", "a < 1: ab < "]
  expect changes_of([[(0, 0)], [(0, -1), (0, 0), (-1, 1)]]) == []
}
