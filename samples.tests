// Generated tables and odds.

import big { Integer }
import random { Rng }
import ./fraction { Fraction }
import ./helpers { number, ratio }
import ./model
import ./odds { Bounds, Probabilities, Ranges }
import ./payoff { Action, Criterion, Inspection, Table }

pub data Sample { table: Table, probabilities: List<Fraction>, bounds: List<Bounds> }

pub fn Sample.criteria(self) -> List<Criterion> {
  ranges = Ranges(@bounds)
  [
    :expected_value(Probabilities(@probabilities)),
    :worst_case,
    :least_regret,
    :worst_expected_value(ranges),
    :least_expected_regret(ranges),
  ]
}

pub type Small = Int where 0 <= it <= 3
pub type Cell = Int where -3 <= it <= 3
pub type Width = Int where 1 <= it <= 4

// The places that a line accepts, and how many zeros follow the point in a small number.
pub type Places = Int where 0 <= it <= 12
pub type Zeros = Int where 0 <= it <= 25

pub data Draw {
  width: Width,
  first: [Cell; 4],
  others: List<[Cell; 4]>,
  divisors: [Width; 4],
  weights: [Small; 4],
  slack: [(Small, Small); 4],
  seed: u64,
}

// A test that calls this runs once on each kind of sample.
pub fn Draw.sample(self) -> Sample {
  if each(true, false) { @small() } else { wide(@seed) }
}

// Its numbers have few values, so that actions often tie or dominate.
fn Draw.small(self) -> Sample {
  rows = ([@first].list() + @others.first_items(6)).map(
    cells => List.filled_by(@width, j => ratio(cells[j], @divisors[j]))
  )
  sample_of(rows, @weights[..@width].map(Fraction.from_int), @slack)
}

// It has up to 7 conditions, and each payoff has its own denominator. Such numbers would hardly
// ever tie, so some actions are made from earlier ones.
fn wide(seed: u64) -> Sample {
  var rng = random.new(seed)
  width = 2 + rng.below(6)
  bits = rng.choice([8, 63, 64, 130]) else panic("there are sizes to choose from")
  has_denominators = rng.below(3) > 0
  var rows = List<List<Fraction>>()
  for _ in 0..2 + rng.below(5) {
    rows.push(
      if rows.size >= 2 and rng.below(2) == 0 {
        related_row(edit rng, rows)
      } else {
        List.filled_by(width, _ => payoff(edit rng, bits, has_denominators))
      }
    )
  }

  weights = List.filled_by(width, _ => whole(edit rng, bits).mul_int(rng.below(4)))
  slack = List.filled_by(width, _ => (Small(rng.below(4)), Small(rng.below(4))))
  sample_of(rows, weights.map(weight => over(weight, Integer.from_int(1))), slack)
}

// Returns a copy of a row, the mean of two, which ties wherever they do, or a row that's a hair's
// breadth from another.
fn related_row(edit rng: Rng, rows: [List<Fraction>]) -> List<Fraction> {
  (a, b) = (rows[rng.below(rows.size)], rows[rng.below(rows.size)])
  hair = number(if rng.below(2) == 0 { "1" } else { "1e-25" })
  match rng.below(4) {
    0 => a
    1 => List.filled_by(a.size, j => a[j].add(b[j]).mul(ratio(1, 2)))
    2 => a.map(payoff => payoff.sub(hair))
    else => a.map(payoff => payoff.add(hair.mul(ratio(rng.below(3) - 1, 1))))
  }
}

fn payoff(edit rng: Rng, bits: Size, has_denominator: Bool) -> Fraction {
  size = whole(edit rng, bits)
  denominator = if has_denominator { whole(edit rng, bits / 2) } else { Integer.from_int(0) }
  over(if rng.below(2) == 0 { size } else { size.neg() }, denominator.add_int(1))
}

// Returns a number from 0 to 2^bits, which is often at the very top.
pub fn whole(edit rng: Rng, bits: Size) -> Integer {
  if rng.below(4) == 0 {
    return Integer.from_int(1).shl(bits).sub_int(rng.below(3)).abs()
  }

  big.Nat.from_bytes(List.filled_by(bits / 8 + 1, _ => u8(rng.below(256))))
    .low_bits(bits)
    .to_integer()
}

fn over(numerator: Integer, denominator: Integer) -> Fraction {
  Fraction.of_big(numerator, denominator) else panic("the test divides by 0")
}

// Each range reaches some thirds of the way from its probability to 0 and to 1.
fn sample_of(rows: [List<Fraction>], weights: [Fraction], slack: [(Small, Small)]) -> Sample {
  var total = number("0")
  for weight in weights { total = total.add(weight) }

  probabilities = weights.map(weight => weight.div(total) else ratio(1, weights.size))
  bounds = List.filled_by(weights.size, j => {
    (middle, (down, up)) = (probabilities[j], slack[j])
    low = middle.sub(middle.mul(ratio(down, 3)))
    Bounds(low, middle.add(number("1").sub(middle).mul(ratio(up, 3))))
  })

  actions = List.filled_by(rows.size, i => Action("a{i}", rows[i]))
  Sample { table: Table(List.filled_by(weights.size, j => "c{j}"), actions), probabilities, bounds }
}

// Up to three inspections, of up to three results. So that options tie, some are copies, some tell
// nothing, and some are free or cost just what they're worth.
pub fn Sample.inspections(self, seed: u64) -> List<Inspection> {
  var rng = random.new(seed), found = List<Inspection>()
  for k in 0..1 + rng.below(3) {
    chances = if k > 0 and rng.below(4) == 0 {
      found[rng.below(k)].chances
    } else {
      drawn_chances(edit rng, @probabilities.size)
    }

    results: List<Text> = List.filled_by(chances[0].size, r => "r{r}")
    free = Inspection("free", number("0"), results, chances)
    worth = model.worth(@table.actions, free, @probabilities)
    cost = match rng.below(4) {
      0 => number("0")
      1 => worth
      2 => worth.mul(ratio(rng.below(9), 7))
      else => ratio(rng.below(3), 6)
    }

    found.push(Inspection("i{k}", cost, results, chances))
  }

  found
}

fn drawn_chances(edit rng: Rng, conditions: Size) -> List<List<Fraction>> {
  results = if rng.below(8) == 0 { 1 } else { 2 + rng.below(2) }
  bits = if rng.below(8) == 0 { 64 } else { 2 }
  List.filled_by(conditions, _ => {
    weights = List.filled_by(results, _ => over(whole(edit rng, bits), Integer.from_int(1)))
    weights.map(weight => weight.div(model.total(weights)) else ratio(1, results))
  })
}
