// Times the decision's flips, leeway and line for inspections with thousands of results.

import big { Integer }
import payoff { Action, Fraction, Inspection, Probabilities, Table }
import ./timing { ratio, time }

pub fn run_all() {
  run_lot(1000, "between 1.9% and 84.7%")
  run_lot(2000, "between 1.3% and 92.2%")
}

// A good lot has 1% of its items defective, and a bad one 2%. The sample counts the defects.
fn run_lot(items: Size, range: Str) {
  Console.print("sample of {items}")
  lot = Table(
    ["good", "bad"],
    [
      Action("accept", Fraction.parse_all(["1000", "-5000"])),
      Action("reject", Fraction.parse_all(["0", "0"])),
    ],
  )

  odds = Probabilities([ratio(9, 10), ratio(1, 10)])
  offer = [inspection("sample", ratio(50, 1), [binomial(items, 1), binomial(items, 2)])]
  time("flips", 10s, () => lot.decision_flips(offer, "bad", odds).size == 2)
  time("leeway", 10s, () => lot.decision_leeway(offer, "bad", odds).up?.above == [:act_now])
  time(
    "line",
    10s,
    () => lot.decision_leeway_line(offer, "bad", odds) == "buy \"sample\", while bad is {range}",
  )
}

fn inspection(name: Str, cost: Fraction, chances: [List<Fraction>]) -> Inspection {
  Inspection(name, cost, List.filled_by(chances[0].size, r => "r{r}"), chances)
}

// The chance of each number of defects among the items.
fn binomial(items: Size, percent: Int) -> List<Fraction> {
  var ways = Integer.from_int(100 - percent).pow(items), chances = List<Fraction>()
  total = Integer.from_int(100).pow(items)
  for defects in 0..=items {
    chances.push(Fraction.of_big(ways, total) else panic("the benchmark divides by 0"))
    ways = ways.mul_int((items - defects) * percent)
        .div_rounded(Integer.from_int((defects + 1) * (100 - percent)), :floor)
      else panic("the benchmark divides by 0")
  }

  chances
}
