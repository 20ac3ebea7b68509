# Notes

## Open questions
None.

## Rules that must always hold
1. Nothing is rounded, except in text for people to read. Two actions tie only if they're exactly
   equal, however large or small the numbers are.
2. I get the actions that are best by the criterion that I chose: all that tie, and no others.
3. An action that's worse than another under every condition is never picked.
4. Removing dominated actions removes just those, and never leaves me with none.
5. At a reported flipping point, the actions on its two sides have exactly equal expected payoffs,
   and no action does better there.
6. No flipping point is missed, so my choice holds all through its leeway.
7. Probabilities that don't add up to 1, and ranges that can't, are refused and never adjusted.
   Valid ones are always accepted.
8. No input makes a call panic or run forever.
9. An inspection's worth is exactly what the best plan gains, so it's never below 0 or above the
   ceiling.
10. After any result, an action that's worse than another under every condition is never picked.
11. At a reported flip of the decision, the tied options have exactly equal expected payoffs and
    none does better, and no flip is missed.
12. A leeway's line names just the actions or options that the leeway gives, in the same order.
13. A line is true as it's written: its range never reaches past a flip, and a percentage after a
    plain "is at" is exact.
14. A line's range always includes the probability that I gave.
15. A line says that a flip is at, or at about, 0 or 100 percent only if it's exactly there.
16. A program that adds the package can be released with no extra step, whichever calls it makes.

## Other rules
- An action that's never better than another, but sometimes equal, is still returned when it ties.
  A caller who wants it gone removes it first.
- With ranges, regret is still the shortfall from the best action once the condition is known, and
  not from the best once the probabilities are known.
- Worst case and least regret count every condition, however unlikely. To leave one out, use a
  criterion for ranges, and give it the range from 0 to 0.
- A tie for best at a probability of exactly 0 or 1 is a flip, with no actions on its outer side.
- The decision flips wherever its best options differ from those just below or just above, even if
  they only touch there. The outer side of 0 or 1 is empty and isn't a difference, so options that
  tie at 0 and go on tying make no flip. Nor does a change of action within the same options.
- If the given probability is already at a flip, `leeway` and `decision_leeway` return that flip as
  both down and up.
- A condition's probability can't be shifted if it's the only condition, or if it's certain and
  there are two or more others, which then have no proportions to keep. A certain condition gets
  the same error and message as leaving out probabilities that are needed.
- An inspection doesn't change the condition, and every action stays open after it. At most one is
  bought.
- A free inspection that's worth nothing ties with acting now, and both are returned.
- An inspection is made without a table, so chances for the wrong number of conditions are refused
  by the call that uses it. One such inspection has its whole list refused.
- Actions with the same payoffs don't dominate each other.
- Names are compared exactly, so "Rain" isn't "rain".
- `max_digits` limits each side of a `/` separately. A `%` adds no digits.
- `to_fixed` rounds a half away from 0.
- A percentage after "is at about" is the nearest, and a half goes up. So with 1 place, a flip at
  0.05% is "at about 0.1%", but one at 99.95% takes another place.
- If both the leeway and the number of places are refused, a line gives the leeway's error.
