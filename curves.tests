import random
import ./helpers { ramps_of, ratio }
import ./samples { Cell }

expect add(ramps_of([(1, 2)]), ramps_of([(3, -1)])) == ramps_of([(4, 1)])
expect scale(ramps_of([(1, 2), (0, -1)]), Integer.from_int(3)) == ramps_of([(3, 6), (0, -3)])

test "a sum leaves out the pairs that never lead together" {
  (early, late) = (ramps_of([(0, 3), (2, -3), (-9, 0)]), ramps_of([(2, 0), (0, 3)]))
  expect add(early, late) == ramps_of([(4, -3), (2, 3), (0, 6)])
}

test "a sum is as high as its two curves together" (a: [(Cell, Cell); 4], b: [(Cell, Cell); 4]) {
  first = ramps_of(a.map(((start, slope)) => (Int(start), Int(slope))))
  second = ramps_of(b.map(((start, slope)) => (Int(start), Int(slope))))
  sum = add(first, second)
  for step in 0..=60 {
    point = ratio(step, 60)
    expect height_of(sum, point) == height_of(first, point).add(height_of(second, point))
  }
}

type Count = Int where 0 <= it <= 20

test "a running sum is as high as all its curves together" (count: Count, seed: u64) {
  var rng = random.new(seed)
  curves = List.filled_by(
    count + 1,
    _ => ramps_of(List.filled_by(1 + rng.below(3), _ => (rng.below(9) - 4, rng.below(19) - 9))),
  )

  var sum = RunningSum(curves[0])
  for curve in curves[1..] { sum.add(curve) }

  total = sum.total()
  for step in 0..=24 {
    point = ratio(step, 24)
    expect height_of(total, point) == sums.add_up(curves.map(curve => height_of(curve, point)))
  }
}

fn height_of(curve: [Ramp], point: Fraction) -> Integer {
  sums.highest(curve.map(ramp => ramp.height_at(point)))
}
