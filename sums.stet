// Plain and weighted sums of whole numbers.

import big { Integer }

// The sum of the first `count` numbers.
pub spec fn sum_of_first(numbers: [Integer], count: Int) -> Int {
  if not 0 < count <= numbers.size { return 0 }
  sum_of_first(numbers, count - 1) + numbers[count - 1].value()
}

pub spec fn sum_of(numbers: [Integer]) -> Int { sum_of_first(numbers, numbers.size) }

pub fn add_up(numbers: [Integer]) -> Integer {
  claim result.value() == sum_of(numbers)

  var sum = Integer.from_int(0)
  for at, number in numbers {
    invariant sum.value() == sum_of_first(numbers, at)

    sum = sum.add(number)
  }

  sum
}
