// Writes fractions as whole numbers over one denominator.

part of fraction

// Returns the least multiple of `start` that each fraction's denominator divides.
internal fn common_denominator(
  fractions: [Fraction],
  take start: Integer = Integer.from_int(1),
) -> Integer {
  proved require start.value() > 0
  claim result.value() > 0 and is_common_denominator(fractions, result.value())
  claim divides((old start).value(), result.value())

  var common = start
  for each in fractions { common = common_multiple(common, each.denominator) }

  common
}

// The same for rows of fractions. They're borrowed, since a table may have millions.
internal fn common_denominator_of_rows(
  rows: [[Fraction]],
  take start: Integer = Integer.from_int(1),
) -> Integer {
  proved require start.value() > 0
  claim result.value() > 0 and divides((old start).value(), result.value())
  claim every row in rows { is_common_denominator(row, result.value()) }

  var common = start
  for at, row in rows {
    invariant every j in 0..at { is_common_denominator(rows[j], common.value()) }

    common = common_denominator(row, common)
  }

  common
}

fn common_multiple(a: Integer, b: Integer) -> Integer {
  proved require a.value() > 0 and b.value() > 0
  claim result.value() > 0
    and divides(a.value(), result.value())
    and divides(b.value(), result.value())

  overlap = gcd(a, b)
  proof divisors.gcd_divides(a.value(), b.value())
  missing = divide_exactly(b, overlap)
  multiply_denominators(a, missing)
}

// Returns the denominators' least common multiple, and what each is multiplied by to reach it.
internal fn factors_to_common(denominators: [Integer]) -> (Integer, List<Integer>) {
  proved require every each in denominators { each.value() > 0 }
  claim result.0.value() > 0 and result.1.size == denominators.size
  claim every i, factor in result.1 {
    factor.value() > 0 and factor.value() * denominators[i].value() == result.0.value()
  }

  var common = Integer.from_int(1)
  for each in denominators { common = common_multiple(common, each) }

  (common, denominators.map(each => divide_exactly(common, each)))
}

// Returns the numerators that the fractions have over a common denominator.
internal fn numerators_over(fractions: [Fraction], common: Integer) -> List<Integer> {
  proved require common.value() > 0 and is_common_denominator(fractions, common.value())
  claim result.size == fractions.size
  claim every i, each in fractions { each.is_ratio(result[i].value(), common.value()) }

  fractions.map(each => each.numerator_over(common))
}

internal fn Fraction.numerator_over(self, common: Integer) -> Integer {
  proved require common.value() > 0 and divides(@bottom(), common.value())
  claim @is_ratio(result.value(), common.value())

  divide_exactly(@numerator.mul(common), @denominator)
}

internal spec fn is_common_denominator(fractions: [Fraction], common: Int) -> Bool {
  every each in fractions { divides(each.bottom(), common) }
}

// Over one denominator, fractions are in the same order as their numerators.
internal proof fn order_by_numerators(
  a: Fraction,
  b: Fraction,
  a_top: Int,
  b_top: Int,
  bottom: Int,
) {
  require bottom > 0, a.is_ratio(a_top, bottom), b.is_ratio(b_top, bottom)
  claim a.is_below(b) == (a_top < b_top)

  multiply_both_sides(a.top() * bottom, a_top * a.bottom(), b.bottom())
}

// A sum of fractions, as it's worked out by hand and before it's reduced.
pub spec data Total { top: Int, bottom: Int }

pub spec fn total_of(fractions: [Fraction]) -> Total { total_of_first(fractions, fractions.size) }

pub spec fn total_of_first(fractions: [Fraction], count: Int) -> Total {
  claim result.bottom > 0

  if not 0 < count <= fractions.size { return Total { top: 0, bottom: 1 } }
  (earlier, last) = (total_of_first(fractions, count - 1), fractions[count - 1])
  Total {
    top: earlier.top * last.bottom() + last.top() * earlier.bottom,
    bottom: earlier.bottom * last.bottom(),
  }
}

pub spec fn Total.is_below_one(self) -> Bool { @top < @bottom }
pub spec fn Total.is_above_one(self) -> Bool { @top > @bottom }
pub spec fn Total.is_one(self) -> Bool { @top == @bottom }

// Fractions add up to less or more than 1 just if their numerators add up to less or more than
// their common denominator.
internal proof fn total_by_numerators(fractions: [Fraction], numerators: [Integer], common: Int) {
  require common > 0, numerators.size == fractions.size
  require every i, each in fractions { each.is_ratio(numerators[i].value(), common) }
  claim total_of(fractions).is_below_one() == (sums.sum_of(numerators) < common)
  claim total_of(fractions).is_above_one() == (sums.sum_of(numerators) > common)

  numerators_add_up(fractions, numerators, common, fractions.size)
}

proof fn numerators_add_up(fractions: [Fraction], numerators: [Integer], common: Int, count: Int) {
  require numerators.size == fractions.size, 0 <= count <= fractions.size
  require every i, each in fractions { each.is_ratio(numerators[i].value(), common) }
  claim total_of_first(fractions, count).top * common
    == sums.sum_of_first(numerators, count) * total_of_first(fractions, count).bottom

  if count > 0 { numerators_add_up(fractions, numerators, common, count - 1) }
}
