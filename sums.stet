// Plain and weighted sums of whole numbers, and their order.

import big { Integer }

// The sum of the first `count` numbers.
pub spec fn sum_of_first(numbers: [Integer], count: Int) -> Int {
  if not 0 < count <= numbers.size { return 0 }
  sum_of_first(numbers, count - 1) + numbers[count - 1].value()
}

pub spec fn sum_of(numbers: [Integer]) -> Int { sum_of_first(numbers, numbers.size) }

pub fn add_up(numbers: [Integer]) -> Integer {
  claim result.value() == sum_of(numbers)

  var sum = Integer.from_int(0)
  for number in numbers { sum = sum.add(number) }

  sum
}

// The sum of the first `count` numbers, each times its weight.
pub spec fn weighted_first(weights: [Integer], numbers: [Integer], count: Int) -> Int {
  if not 0 < count <= min(weights.size, numbers.size) { return 0 }
  weighted_first(weights, numbers, count - 1)
    + weights[count - 1].value() * numbers[count - 1].value()
}

pub spec fn weighted(weights: [Integer], numbers: [Integer]) -> Int {
  weighted_first(weights, numbers, numbers.size)
}

pub fn weigh(weights: [Integer], numbers: [Integer]) -> Integer {
  require weights.size == numbers.size
  claim result.value() == weighted(weights, numbers)

  var sum = Integer.from_int(0)
  for at, number in numbers { sum = sum.add(weights[at].mul(number)) }

  sum
}

pub spec fn is_difference(difference: [Integer], a: [Integer], b: [Integer]) -> Bool {
  difference.size == a.size == b.size
    and every i in 0..a.size { difference[i].value() == a[i].value() - b[i].value() }
}

pub fn subtract(a: [Integer], b: [Integer]) -> List<Integer> {
  require a.size == b.size
  claim is_difference(result, a, b)

  List.filled_by(a.size, i => a[i].sub(b[i]))
}

pub spec fn is_product(product: [Integer], a: [Integer], b: [Integer]) -> Bool {
  product.size == a.size == b.size
    and every i in 0..a.size { product[i].value() == a[i].value() * b[i].value() }
}

pub fn multiply(a: [Integer], b: [Integer]) -> List<Integer> {
  require a.size == b.size
  claim is_product(result, a, b)

  List.filled_by(a.size, i => a[i].mul(b[i]))
}

pub spec fn is_lowest(numbers: [Integer], least: Int) -> Bool {
  (any number in numbers { number.value() == least })
    and every number in numbers { number.value() >= least }
}

pub spec fn is_highest(numbers: [Integer], most: Int) -> Bool {
  (any number in numbers { number.value() == most })
    and every number in numbers { number.value() <= most }
}

// The highest of the numbers, or 0 if there are none.
pub spec fn max_of(numbers: [Int]) -> Int {
  claim every number in numbers { number <= result }
  claim if numbers.size == 0 {
    result == 0
  } else {
    any number in numbers { number == result }
  }

  last = numbers.last() else return 0
  if numbers.size == 1 { last } else { max(max_of(numbers[..numbers.size - 1]), last) }
}

pub fn lowest(numbers: [Integer]) -> Integer {
  require numbers.size > 0
  claim is_lowest(numbers, result.value())

  var best = 0
  for at, number in numbers {
    if number.compare(numbers[best]) < 0 { best = at }
  }

  numbers[best]
}

pub fn highest(numbers: [Integer]) -> Integer {
  require numbers.size > 0
  claim is_highest(numbers, result.value())

  var best = 0
  for at, number in numbers {
    if number.compare(numbers[best]) > 0 { best = at }
  }

  numbers[best]
}

// Returns the numbers' positions, from the lowest number's to the highest's.
pub fn rising_order(numbers: [Integer]) -> List<Int> {
  claim every j in result { 0 <= j < numbers.size }
  claim every j in 0..numbers.size { result.has(j) }
  claim every k in 0..result.size {
    every i in 0..k {
      result[i] != result[k] and numbers[result[i]].value() <= numbers[result[k]].value()
    }
  }

  var order = List.filled_by(numbers.size, j => j)
  order.sort_with((a, b) => numbers[a].compare(numbers[b]) < 0)
  order
}

pub spec fn is_all_below(lower: [Integer], higher: [Integer]) -> Bool {
  lower.size == higher.size and every i in 0..lower.size { lower[i].value() < higher[i].value() }
}

// Raising every number by at least 1 raises a weighted sum by at least the sum of the weights.
pub proof fn weighted_grows(weights: [Integer], lower: [Integer], higher: [Integer], count: Int) {
  require is_all_below(lower, higher), weights.size == lower.size, 0 <= count <= weights.size
  require every weight in weights { weight.value() >= 0 }
  claim weighted_first(weights, lower, count) + sum_of_first(weights, count)
    <= weighted_first(weights, higher, count)

  if count > 0 { weighted_grows(weights, lower, higher, count - 1) }
}

// Whether no number is above its counterpart, and at least one is below it.
pub spec fn is_weakly_below(lower: [Integer], higher: [Integer]) -> Bool {
  lower.size == higher.size
    and (every i in 0..lower.size { lower[i].value() <= higher[i].value() })
    and any i in 0..lower.size { lower[i].value() < higher[i].value() }
}

pub proof fn sum_keeps_order(lower: [Integer], higher: [Integer], count: Int) {
  require lower.size == higher.size, 0 <= count <= lower.size
  claim if every i in 0..count { lower[i].value() <= higher[i].value() } {
    sum_of_first(lower, count) <= sum_of_first(higher, count)
      and (sum_of_first(lower, count) < sum_of_first(higher, count))
        == any i in 0..count { lower[i].value() < higher[i].value() }
  }

  if count > 0 { sum_keeps_order(lower, higher, count - 1) }
}

pub proof fn sum_after_change(before: [Integer], after: [Integer], at: Int, count: Int) {
  require before.size == after.size, 0 <= at < before.size, 0 <= count <= before.size
  require every i in 0..before.size { i == at or before[i] == after[i] }
  claim sum_of_first(after, count)
    == sum_of_first(before, count)
      + if at < count { after[at].value() - before[at].value() } else { 0 }

  if count > 0 { sum_after_change(before, after, at, count - 1) }
}
