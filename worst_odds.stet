// Finds the worst that can happen within ranges of probabilities.

part of odds

// Returns the lowest expected value of the numbers that the ranges allow, times the ranges' total.
internal fn Ranges.lowest_mean(self, numbers: [Integer]) -> Integer {
  require numbers.size == @lows.size
  claim @is_lowest_mean(numbers, result.value())

  worst = @worst_for(numbers)
  sums.weigh(worst.weights, numbers)
}

// Some probabilities that the ranges allow give this mean, and none give a lower one.
internal spec fn Ranges.is_lowest_mean(self, numbers: [Integer], mean: Int) -> Bool {
  @is_floor(numbers, mean) and any worst: Probabilities {
    @allows(worst) and worst.total == @total and sums.weighted(worst.weights, numbers) == mean
  }
}

internal spec fn Ranges.is_floor(self, numbers: [Integer], mean: Int) -> Bool {
  every other: Probabilities {
    if @allows(other) {
      mean * other.total.value() <= sums.weighted(other.weights, numbers) * @total.value()
    }
  }
}

// Starts each probability at its low, and gives what's left to the lowest numbers first.
fn Ranges.worst_for(self, numbers: [Integer]) -> Probabilities {
  require numbers.size == @lows.size
  claim @allows(result) and result.total == @total
  claim @is_floor(numbers, sums.weighted(result.weights, numbers))

  order = sums.rising_order(numbers)
  var weights = @lows, spare = @total.sub(sums.add_up(@lows))
  for at, next in order {
    // Each weight stays in its range, and what's been given out and what's spare add up to 1.
    invariant every j, weight in weights { @lows[j].value() <= weight.value() <= @highs[j].value() }
    invariant spare.value() >= 0 and sum_of(weights) + spare.value() == @total.value()
    invariant every k in 0..at { weights[order[k]] == @highs[order[k]] }
    invariant every j, weight in weights {
      weight == @lows[j] or any k in 0..at { order[k] == j }
    }

    invariant at == 0 or spare.value() > 0

    room = @highs[next].sub(weights[next])
    is_last = spare.compare(room) <= 0
    spec before = weights
    weights[next] = if is_last { weights[next].add(spare) } else { @highs[next] }
    proof sums.sum_after_change(before, weights, next, weights.size)
    if is_last {
      prove @is_split_at(weights, numbers, numbers[next].value())
      worst = Probabilities { weights, total: @total }
      proof split_is_worst(self, worst, numbers, numbers[next].value())
      return worst
    }

    spare = spare.sub(room)
  }

  prove weights == @highs
  prove @lows.size > 0
  panic("the highs add up to at least 1")
}

// Numbers below the pivot have all the weight that they may, and those above it have the least.
spec fn Ranges.is_split_at(self, weights: [Integer], numbers: [Integer], pivot: Int) -> Bool {
  weights.size == numbers.size == @lows.size and every j, number in numbers {
    (if number.value() < pivot { weights[j] == @highs[j] })
      and if number.value() > pivot { weights[j] == @lows[j] }
  }
}

// Any other probabilities in the ranges can only move weight from below the pivot to above it.
proof fn split_is_worst(ranges: Ranges, worst: Probabilities, numbers: [Integer], pivot: Int) {
  require worst.total == ranges.total, ranges.is_split_at(worst.weights, numbers, pivot)
  require every j, weight in worst.weights {
    ranges.lows[j].value() <= weight.value() <= ranges.highs[j].value()
  }

  claim ranges.allows(worst)
  claim ranges.is_floor(numbers, sums.weighted(worst.weights, numbers))

  prove every other: Probabilities {
    if ranges.allows(other) {
      sums.weighted(worst.weights, numbers) * other.total.value()
        <= sums.weighted(other.weights, numbers) * ranges.total.value()
    }
  } by {
    moved_weight_adds(ranges, worst, other, numbers, pivot, numbers.size)
  }
}

proof fn moved_weight_adds(
  ranges: Ranges,
  worst: Probabilities,
  other: Probabilities,
  numbers: [Integer],
  pivot: Int,
  count: Int,
) {
  require ranges.is_split_at(worst.weights, numbers, pivot), ranges.allows(other)
  require 0 <= count <= numbers.size
  claim (
    sums.weighted_first(worst.weights, numbers, count)
      - pivot * sums.sum_of_first(worst.weights, count)
  ) * other.total.value()
    <= (
      sums.weighted_first(other.weights, numbers, count)
        - pivot * sums.sum_of_first(other.weights, count)
    ) * ranges.total.value()

  if count > 0 {
    moved_weight_adds(ranges, worst, other, numbers, pivot, count - 1)
    j = count - 1
    moved = other.weights[j].value() * ranges.total.value()
      - worst.weights[j].value() * other.total.value()
    prove moved * (numbers[j].value() - pivot) >= 0
  }
}

// If every number is lower, so is the lowest mean.
internal proof fn Ranges.lowest_mean_grows(
  self,
  lower: [Integer],
  higher: [Integer],
  low: Int,
  high: Int,
) {
  require sums.is_all_below(lower, higher), lower.size == @lows.size
  require @is_lowest_mean(lower, low), @is_lowest_mean(higher, high)
  claim low < high

  prove every worst: Probabilities {
    if @allows(worst) and worst.total == @total { low < sums.weighted(worst.weights, higher) }
  } by {
    sums.weighted_grows(worst.weights, lower, higher, lower.size)
    scaling_keeps_order(low, sums.weighted(worst.weights, lower), @total.value())
  }
}
