// A look that can be bought before acting, and that's sometimes wrong.

part of payoff

pub type InspectionError =
  | negative_cost(Fraction)
  | no_results
  | repeated_result(Text)
  // These two hold the condition's position, from 0.
  | wrong_chance_count(Size)
  | wrong_chances(Size, OddsError)
  // These two hold the inspection's name.
  | wrong_condition_count(Text)
  | repeated_inspection(Text)

pub InspectionError is Shown {
  fn text(self) -> Text {
    match self {
      :negative_cost(cost) => "an inspection can't cost {cost}, which is less than 0"
      :no_results => "the inspection has no results"
      :repeated_result(name) => "two results are named \"{name}\""
      :wrong_chance_count(at) => "condition {at + 1} doesn't have one chance for each result"
      :wrong_chances(at, problem) => "under condition {at + 1}, {problem}"
      :wrong_condition_count(name) =>
        "\"{name}\" doesn't have one row of chances for each of the table's conditions"
      :repeated_inspection(name) => "two inspections are named \"{name}\""
    }
  }
}

pub type Inspection {
  pub readonly name: Text,
  // In the payoffs' units.
  pub readonly cost: Fraction,
  pub readonly results: List<Text>,
  // A row for each condition, in a table's order, with the chance of each result under it.
  pub readonly chances: List<List<Fraction>>,
  // The chances and the cost again, as numerators over one denominator.
  rows: List<List<Integer>>,
  fee: Integer,
  denominator: Integer,
}

// Fails unless the cost is at least 0, there's at least one result, no two share a name, and each
// condition has a chance from 0 to 1 for each result, which add up to exactly 1.
pub fn Inspection.new(
  name: Str,
  take cost: Fraction,
  take results: List<Text>,
  take chances: List<List<Fraction>>,
) -> Inspection fails InspectionError {
  check_inspection(cost, results, chances)
  denominator = common_denominator_of(chances, cost.denominator)
  rows = chances.map(row => fraction.numerators_over(row, denominator))
  fee = cost.numerator_over(denominator)
  Inspection { name, cost, results, chances, rows, fee, denominator }
}

// Returns the chance of each condition together with this result, as a numerator over
// `total_weight`.
fn Inspection.weights_with(self, seen: Size, probabilities: Probabilities) -> List<Integer> {
  sums.multiply(probabilities.weights, @column(seen))
}

fn Inspection.total_weight(self, probabilities: Probabilities) -> Integer {
  fraction.multiply_denominators(@denominator, probabilities.total)
}

fn Inspection.column(self, seen: Size) -> List<Integer> { @rows.map(row => row[seen]) }

fn check_inspection(cost: Fraction, results: [Text], chances: [List<Fraction>])
    fails InspectionError {
  if cost.numerator.negative { fail :negative_cost(cost) }
  if results.is_empty() { fail :no_results }
  if first_repeat(results) is some(name) { fail :repeated_result(name) }
  for at, row in chances {
    if row.size != results.size { fail :wrong_chance_count(at) }
    _ = Probabilities(row) catch problem { fail :wrong_chances(at, problem) }
  }
}

fn common_denominator_of(rows: [List<Fraction>], take start: Integer) -> Integer {
  var common = start
  for row in rows { common = fraction.common_denominator(row, common) }

  common
}
