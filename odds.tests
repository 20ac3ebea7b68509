import ./helpers { numbers, odds_of, refusal_of }

expect odds_of("1/3 0 50% 1/6").list() == numbers("1/3 0 1/2 1/6")
expect odds_of("0.1 0.2 0.7").list() == numbers("1/10 1/5 7/10")
expect odds_of("1").list() == numbers("1")

expect refusal_of(() => odds_of("0.333 0.333 0.333"))
  == "the probabilities add up to 999/1000, and not to 1"

expect refusal_of(() => odds_of("")) == "the probabilities add up to 0, and not to 1"
expect refusal_of(() => odds_of("-0.5 0.5 1")) == "-1/2 isn't a probability, from 0 to 1"
expect refusal_of(() => odds_of("30 70")) == "30 isn't a probability, from 0 to 1"
expect odds_of("1 1e-40") fails :wrong_total(_)

test "shares of any whole are accepted as they are" (parts: List<u32>) {
  whole = parts.sum(part => Int(part))
  shares = parts.filter_map(part => Fraction.of(part, whole))
  if whole > 0 { expect Probabilities(shares).list() == shares }
}
