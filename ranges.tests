import ./helpers { ranges_of, refusal_of }
import ./samples { Draw }

expect refusal_of(() => ranges_of("0.4..0.6 0.6..0.7")) is none
expect refusal_of(() => ranges_of("0.1..0.3 0.6..0.7")) is none
expect refusal_of(() => ranges_of("0.6..0.4 0..1")) == "the range from 3/5 to 2/5 runs backward"
expect refusal_of(() => ranges_of("-0.1..0.4 0..1")) == "-1/10 isn't a probability, from 0 to 1"
expect refusal_of(() => ranges_of("0..1.1 0..1")) == "11/10 isn't a probability, from 0 to 1"

expect refusal_of(() => ranges_of("0.5..1 0.6..1"))
  == "the ranges' lows add up to 11/10, which is more than 1"

expect refusal_of(() => ranges_of("0..0.3 0..2/3"))
  == "the ranges' highs add up to 29/30, which is less than 1"

expect refusal_of(() => ranges_of("")) == "the ranges' highs add up to 0, which is less than 1"

test "ranges around any probabilities are accepted" (draw: Draw) {
  sample = draw.sample()
  expect Ranges(sample.bounds) succeeds
}
