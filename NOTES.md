# Notes

## Open questions
- **Is an action dominated if it's never better than another, but sometimes equal?** The spec only
  bars one that's worse under every condition, and says that ties are returned together. So such an
  action is still returned when it ties, and a caller who wants it gone removes it first.
- **What does a criterion mean for ranges of probabilities?** Each action is judged by the
  probabilities in the ranges that are worst for it. Regret is still the shortfall from the best
  action once the condition is known, and not from the best once the probabilities are known.
- **With three or more conditions, how do the odds shift?** One condition's probability moves, and
  the others keep their proportions.
- **Do large tables of ratios matter?** The spec speaks of small tables, so a table keeps payoffs
  over one denominator, which is quick for decimals. But 200 by 200 unrelated ratios take nearly
  4 GB, and larger ones can run out of memory. Keeping each payoff's own denominator would mend
  that, and would slow down tables of decimals.

## Rules that must always hold
1. Nothing is rounded. Two actions tie only if they're exactly equal, however large or small the
   numbers are.
2. I get the actions that are best by the criterion that I chose: all that tie, and no others.
3. An action that's worse than another under every condition is never picked.
4. Removing dominated actions removes just those, and never leaves me with none.
5. At a reported flipping point, the actions on its two sides have exactly equal expected payoffs,
   and no action does better there.
6. No flipping point is missed, so my choice holds all through its leeway.
7. Probabilities that don't add up to 1, and ranges that can't, are refused and never adjusted.
   Valid ones are always accepted.
8. No input makes a call panic or run forever.

## Other rules
- Worst case and least regret count every condition, however unlikely. To leave one out, use a
  criterion for ranges, and give it the range from 0 to 0.
- A tie for best at a probability of exactly 0 or 1 is a flip, with no actions on its outer side.
- If the given probability is already at a flip, `leeway` returns that flip as both down and up.
- A condition's probability can't be shifted if it's the only condition, or if it's certain and
  there are two or more others, which then have no proportions to keep.
- Actions with the same payoffs don't dominate each other.
- Names are compared exactly, so "Rain" isn't "rain".
- `max_digits` limits each side of a `/` separately. A `%` adds no digits.
- `to_fixed` rounds a half away from 0.
