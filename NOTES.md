# Notes

## Open questions
None.

## Rules that must always hold
1. Nothing is rounded, except in text for people to read. Two actions tie only if they're exactly
   equal, however large or small the numbers are.
2. I get the actions that are best by the criterion that I chose: all that tie, and no others.
3. An action that's worse than another under every condition is never picked, whether I act now or
   after any result of an inspection.
4. Removing dominated actions removes just those, and never leaves me with none.
5. At a reported flip of the choice or the decision, the tied actions or options have exactly equal
   expected payoffs, and none does better. No flip is missed, so my choice or decision holds all
   through its leeway.
6. Probabilities that don't add up to 1, and ranges that can't, are refused and never adjusted.
   Valid ones are always accepted.
7. An inspection's worth is exactly what the best plan gains, so it's never below 0 or above the
   ceiling.
8. A leeway's line names just the actions or options that the leeway gives, in the same order.
9. A line is true as it's written. Its range includes the probability that I gave, and never reaches
   past a flip. A percentage after a plain "is at" is exact, and a flip is at, or at about, 0 or 100
   percent only if it's exactly there.
10. No input makes a call panic or run forever.
11. A program that adds the package can be released with no extra step, whichever calls it makes.

## Other rules
- An action that's never better than another, but sometimes equal, is still returned when it ties.
  A caller who wants it gone removes it first.
- Worst case and least regret count every condition, however unlikely. To leave one out, use a
  criterion for ranges, and give it the range from 0 to 0.
- A tie for best at a probability of exactly 0 or 1 is a flip, unless the same actions or options go
  on tying beside it.
- If the given probability is already at a flip, `leeway` and `decision_leeway` return that flip as
  both down and up.
- A certain condition that can't shift gets the same error and message as leaving out probabilities
  that are needed.
- Names are compared exactly, so "Rain" isn't "rain".
- `max_digits` limits each side of a `/` separately. A `%` adds no digits.
- `to_fixed` rounds a half away from 0.
- A half goes up in a percentage after "is at about". So with 1 place, a flip at 0.05% is "at about
  0.1%", but one at 99.95% takes another place.
- If both the leeway and the number of places are refused, a line gives the leeway's error.
