// A look that can be bought before acting, and that's sometimes wrong.

part of payoff

pub type InspectionError =
  | negative_cost(Fraction)
  | no_results
  | repeated_result(Text)
  // These two hold the condition's position, from 0.
  | wrong_chance_count(Size)
  | wrong_chances(Size, OddsError)
  // These two hold the inspection's name.
  | wrong_condition_count(Text)
  | repeated_inspection(Text)

pub InspectionError is Shown {
  fn text(self) -> Text {
    match self {
      :negative_cost(cost) => "an inspection can't cost {cost}, which is less than 0"
      :no_results => "the inspection has no results"
      :repeated_result(name) => "two results are named \"{name}\""
      :wrong_chance_count(at) => "condition {at + 1} doesn't have one chance for each result"
      :wrong_chances(at, problem) => "under condition {at + 1}, {problem}"
      :wrong_condition_count(name) =>
        "\"{name}\" doesn't have one row of chances for each of the table's conditions"
      :repeated_inspection(name) => "two inspections are named \"{name}\""
    }
  }
}

pub type Inspection {
  pub readonly name: Text,
  // In the payoffs' units.
  pub readonly cost: Fraction,
  pub readonly results: List<Text>,
  // A row for each condition, in a table's order, with the chance of each result under it.
  pub readonly chances: List<List<Fraction>>,
  // The chances and the cost again, as numerators over one denominator.
  rows: List<List<Integer>>,
  fee: Integer,
  denominator: Integer,
}
  claim @results.size > 0 and @denominator.value() > 0
  claim @cost.is_ratio(@fee.value(), @denominator.value())
  claim @rows.size == @chances.size
  claim every j, row in @rows { is_scaled(@chances[j], row, @denominator) }
  claim every row in @rows {
    row.size == @results.size
      and sums.sum_of(row) == @denominator.value()
      and every chance in row { chance.value() >= 0 }
  }

// Fails unless the cost is at least 0, there's at least one result, no two share a name, and each
// condition has a chance from 0 to 1 for each result, which add up to exactly 1.
pub fn Inspection.new(
  name: Str,
  take cost: Fraction,
  take results: List<Text>,
  take chances: List<List<Fraction>>,
) -> Inspection fails InspectionError {
  claim succeeds == is_possible(old cost, old results, old chances)
  claim if succeeds {
    result.name == name
      and result.cost == old cost
      and result.results == old results
      and result.chances == old chances
  }

  check_inspection(cost, results, chances)
  denominator = fraction.common_denominator_of_rows(chances.map(row => row[..]), cost.denominator)
  rows = chances.map(row => fraction.numerators_over(row, denominator))
  prove every j, row in rows {
    sums.sum_of(row) == denominator.value() and every chance in row { chance.value() >= 0 }
  } by {
    fraction.total_by_numerators(chances[j], row, denominator.value())
  }

  fee = cost.numerator_over(denominator)
  Inspection { name, cost, results, chances, rows, fee, denominator }
}

// Returns the chance of each condition together with this result, as a numerator over
// `total_weight`.
fn Inspection.weights_with(self, seen: Size, probabilities: Probabilities) -> List<Integer> {
  proved require seen < @results.size and probabilities.weights.size == @rows.size
  claim @are_weights_with(result, seen, probabilities)

  sums.multiply(probabilities.weights, @column(seen))
}

fn Inspection.total_weight(self, probabilities: Probabilities) -> Integer {
  claim result.value() == @denominator.value() * probabilities.total.value() and result.value() > 0

  fraction.multiply_denominators(@denominator, probabilities.total)
}

fn Inspection.column(self, seen: Size) -> List<Integer> {
  proved require seen < @results.size
  claim result.size == @rows.size and every j, row in @rows { result[j] == row[seen] }

  @rows.map(row => row[seen])
}

fn check_inspection(cost: Fraction, results: [Text], chances: [List<Fraction>])
    fails InspectionError {
  claim succeeds == is_possible(cost, results, chances)

  if cost.compare(Fraction.from_int(0)) < 0 { fail :negative_cost(cost) }
  if results.is_empty() { fail :no_results }
  if first_repeat(results) is some(name) { fail :repeated_result(name) }
  for at, row in chances {
    if row.size != results.size { fail :wrong_chance_count(at) }
    _ = Probabilities(row) catch problem { fail :wrong_chances(at, problem) }
  }
}

spec fn is_possible(cost: Fraction, results: [Text], chances: [List<Fraction>]) -> Bool {
  cost.top() >= 0
    and results.size > 0
    and are_distinct(results)
    and every row in chances { are_chances(row, results.size) }
}

spec fn are_chances(row: [Fraction], count: Int) -> Bool {
  row.size == count and row.all(each => each.is_probability()) and fraction.total_of(row).is_one()
}

// The chance of a condition together with a result. It and the sums below are numerators over the
// inspection's denominator times the probabilities' total.
spec fn Inspection.joint(self, seen: Int, probabilities: Probabilities, condition: Int) -> Int {
  claim result >= 0

  if not 0 <= condition < min(@rows.size, probabilities.weights.size) { return 0 }
  if not 0 <= seen < @results.size { return 0 }
  probabilities.weights[condition].value() * @rows[condition][seen].value()
}

spec fn Inspection.are_weights_with(
  self,
  weights: [Integer],
  seen: Int,
  probabilities: Probabilities,
) -> Bool {
  weights.size == @rows.size
    and every j, weight in weights { weight.value() == @joint(seen, probabilities, j) }
}

// The chance of a result together with one of the first `count` conditions.
spec fn Inspection.chance_of_first(
  self,
  seen: Int,
  probabilities: Probabilities,
  count: Int,
) -> Int {
  if count <= 0 { return 0 }
  @chance_of_first(seen, probabilities, count - 1) + @joint(seen, probabilities, count - 1)
}

// The part of the numbers' expected value that comes with this result.
spec fn Inspection.part(self, seen: Int, probabilities: Probabilities, numbers: [Integer]) -> Int {
  @part_of_first(seen, probabilities, numbers, numbers.size)
}

spec fn Inspection.part_of_first(
  self,
  seen: Int,
  probabilities: Probabilities,
  numbers: [Integer],
  count: Int,
) -> Int {
  if not 0 < count <= numbers.size { return 0 }
  @part_of_first(seen, probabilities, numbers, count - 1)
    + @joint(seen, probabilities, count - 1) * numbers[count - 1].value()
}
