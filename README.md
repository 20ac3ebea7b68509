# payoff
This Stet package helps you pick an action when you don't know which of several conditions will
hold, such as whether to cancel a picnic when it may rain. You give it a table of what each action
pays under each condition, and whatever you know about the odds. It returns the best actions, and
shows how far the odds can shift before the choice changes. It can also say whether to pay for an
inspection, such as a forecast, before you act.

Every number is an exact fraction of any size, and actions that tie are returned together. Most of
the rules are [proved](#whats-proved), and the rest are [only tested](#whats-only-tested).

## Picking an action
Add the package to a program with `stet add DIR decide/payoff`, where DIR is this folder. Then make
a table, and ask it to choose.

```stet
import decide/payoff { Action, Fraction, Probabilities, Table }

fn main() {
  picnic = Table(["rain", "sun"], [
    Action("go ahead", Fraction.parse_all(["-60", "100"])),
    Action("rent a tent", Fraction.parse_all(["40", "70"])),
    Action("cancel", Fraction.parse_all(["0", "0"])),
  ])

  odds = Probabilities(Fraction.parse_all(["10%", "90%"]))
  choice = picnic.choose(:expected_value(odds))
  Console.print("{choice.actions.join(" or ")}, for an expected payoff of {choice.score}")

  cautious = picnic.choose(:least_regret)
  Console.print("{cautious.actions.join(" or ")}, for a regret of at most {cautious.score}")

  if picnic.leeway("rain", odds).up is some(flip) {
    Console.print("above {flip.probability}: {flip.above.join(" or ")}")
  }

  Console.print(picnic.leeway_line("rain", odds))
}
```

It prints:

```text
go ahead, for an expected payoff of 84
rent a tent, for a regret of at most 30
above 3/13: rent a tent
go ahead, while rain is between 0.0% and 23.0%
```

Higher payoffs are better, so write a cost as a negative number. Payoffs, probabilities and ranges
all go in the order of the table's conditions.

A *flip* is a probability at which the choice by expected value changes, as it does here when rain
reaches 3/13. The *leeway* is how far a condition's probability can shift before it meets a flip,
and its *line* says that in words.

Which criterion to give `choose` depends on what you know about the odds. demo/main.stet is a longer
example that uses all five.

| You know | Criterion | It picks the actions with |
|-|-|-|
| Probabilities | `:expected_value(probabilities)` | The highest expected payoff |
| Ranges | `:worst_expected_value(ranges)` | The highest expected payoff, at the odds that are worst for each |
| Ranges | `:least_expected_regret(ranges)` | The smallest expected regret, at the odds that are worst for each |
| Nothing | `:worst_case` | The highest worst payoff |
| Nothing | `:least_regret` | The smallest largest regret |

A regret is how far an action's payoff falls short of the best one under the same condition. With
ranges too, it's the shortfall once the condition is known, and not once the probabilities are.

With exact probabilities, the least expected regret picks the same actions as expected value.

## Whether to inspect first
An *inspection* is a look that you can buy before you act, such as a forecast, and it's sometimes
wrong. You give its cost, its possible results, and the chance of each result under each condition.
It doesn't change the condition, and every action stays open after it. You buy at most one.

`appraise` says what to do after each result, and what the inspection is worth. `decide` picks the
best of your *options*, which are to act now or to buy one of the inspections. That *decision* has
flips and a leeway, as the choice of an action does. All of this goes by expected value.

```stet
import decide/payoff { Action, Fraction, Inspection, Probabilities, Table }

fn main() {
  picnic = Table(["rain", "sun"], [
    Action("go ahead", Fraction.parse_all(["-60", "100"])),
    Action("rent a tent", Fraction.parse_all(["40", "70"])),
    Action("cancel", Fraction.parse_all(["0", "0"])),
  ])

  odds = Probabilities(Fraction.parse_all(["10%", "90%"]))
  forecast = Inspection("forecast", Fraction.from_int(2), ["wet", "fine"], [
    Fraction.parse_all(["80%", "20%"]),  // under rain
    Fraction.parse_all(["10%", "90%"]),  // under sun
  ])

  radar = Inspection("radar", Fraction.from_int(8), ["wet", "fine"], [
    Fraction.parse_all(["1", "0"]),
    Fraction.parse_all(["0", "1"]),
  ])

  appraisal = picnic.appraise(forecast, odds)
  for outcome in appraisal.outcomes {
    after = outcome.after else continue  // Nothing comes after a result whose chance is 0.
    Console.print("{outcome.name} ({outcome.chance}): {after.choice.actions.join(" or ")}")
  }

  Console.print("worth {appraisal.worth}, against {picnic.ceiling(odds)} for being sure")

  decision = picnic.decide([forecast, radar], odds)
  Console.print("{decision.options}: {decision.payoff}")

  for flip in picnic.decision_flips([forecast, radar], "rain", odds) {
    Console.print("above {flip.probability}: {flip.above}")
  }

  Console.print(picnic.decision_leeway_line([forecast, radar], "rain", odds, places: 2))
}
```

It prints:

```text
wet (17/100): rent a tent
fine (83/100): go ahead
worth 53/10, against 10 for being sure
[buy "forecast"]: 873/10
above 5/83: [buy "forecast"]
above 3/17: [buy "radar"]
above 11/15: [act now]
buy "forecast", while rain is between 6.03% and 17.64%
```

## Calls
### Making the inputs
| Call | What it makes |
|-|-|
| `Table(conditions, actions)` | Makes a table. It fails if either list is empty or repeats a name, or an action has the wrong number of payoffs. |
| `Probabilities(fractions)` | Makes exact odds. It fails unless each is from 0 to 1 and they add up to exactly 1. So write `1/3`, and not `0.333`. |
| `Ranges([Bounds(low, high), …])` | Makes ranges of odds. It fails unless each has 0 ≤ low ≤ high ≤ 1, and some probabilities within them add up to 1. |
| `Inspection(name, cost, results, chances)` | Makes an inspection, by the rules below. |

An inspection's `chances` have a row for each condition, in the table's order. `Inspection` fails
unless all of these hold:
- The cost is 0 or more.
- There's at least one result, and no two have the same name.
- Each row has one chance for each result.
- Each chance is from 0 to 1, and those in a row add up to exactly 1.

`Fraction.parse` reads `-12`, `0.25`, `1/3`, `1e-6` and `30%`, up to 5,000 digits unless you pass
`max_digits`. There are also `Fraction.from_int`, `Fraction.of(1, 3)` and `Fraction.of_big`. A
fraction has `==`, `compare`, `add`, `sub`, `mul`, `div`, `to_fixed` and `to_float`.

### Asking a table for its choice
| Call | What it does |
|-|-|
| `choose(criterion)` | Returns the best `actions`, in the table's order, and their `score`. |
| `scores(criterion)` | Returns every action's score. For a regret, lower is better. |
| `regrets()` | Returns every action's regret under every condition. |
| `without_dominated()` | Returns the table without the actions that another beats under every condition. With `:weak`, it also drops those that another sometimes beats and otherwise equals. |
| `flips(condition, probabilities)` | Returns each probability of that condition at which the choice by expected value changes, with the actions picked `below` it, `tied` at it and `above` it. |
| `leeway(condition, probabilities)` | Returns the choice by expected value, and the nearest flips `down` and `up`, if there are any. |
| `leeway_line(condition, probabilities, places = 1)` | Returns the leeway as one line of text, with percentages. Fails if `leeway` does, or `places` isn't from 0 to 12. |

Actions with the same payoffs don't dominate each other, so `without_dominated` keeps or drops them
together.

As one condition's probability moves, the others keep their proportions. With just two conditions,
`flips("rain")` needs no probabilities. A table's only condition can't shift, and **a certain
condition can't shift** unless the table has just two. With three or more, the others then have no
proportions to keep, so the flips, leeways and lines for that condition fail with
`:needs_proportions`. Those for the other conditions still work.

### Asking a table about inspections
| Call | What it does |
|-|-|
| `appraise(inspection, probabilities)` | Returns the `outcomes`, in the results' order, the `worth`, which is the gain over acting now before the cost, and the expected `payoff` after the cost. |
| `ceiling(probabilities)` | Returns the worth of knowing the condition for certain. |
| `decide(inspections, probabilities)` | Returns the best `options` and their expected `payoff` after costs. Fails if two inspections share a name. |
| `decision_flips(inspections, condition, probabilities)` | Returns each probability of that condition at which the best options change, with those `below` it, `tied` at it and `above` it, all the `probabilities` there and the tied options' `payoff`. |
| `decision_leeway(inspections, condition, probabilities)` | Returns the `decision`, and its nearest flips `down` and `up`, if there are any. |
| `decision_leeway_line(inspections, condition, probabilities, places = 1)` | Returns that leeway as one line of text. Fails if `decision_leeway` does, or `places` isn't from 0 to 12. |

An outcome has a result's `name` and `chance`. Unless that's 0, its `after` has the conditions'
`probabilities` and the `choice` under them, before the cost. Any other call accepts those
probabilities, but if the result has made a condition certain, the limit on shifting it applies.

An option is `:act_now` or `:buy(name)`. Acting now comes first, and the rest are in the list's
order. A free inspection that's worth nothing ties with acting now. A call fails if any inspection
that it's given doesn't have one row of chances for each of the table's conditions.

The odds shift as they do in `flips`. Options may tie along a whole stretch, which has a flip at
each end that isn't 0 or 1, or they may only touch at one flip. A change of action within the same
best options isn't a flip.

## How a line is written
A line names the best actions or options, joined by " or ", and is rounded so that it stays true.
Names stay as they were given, even with " or ", quotes or a line break in them. So to tell the
names apart in a program, use the leeway and not its line.

A line has one decimal place unless you ask for another number, and it keeps trailing zeros. Where
that's too few for the rules below, it takes the fewest extra places that meet them. It does so even
if you asked for 0, and even beyond 12.

Away from a flip, a line gives a range, as in `is between 0.0% and 100.0%`.
- The lower end is rounded up and the upper end down, so that neither passes its flip. A leeway from
  3/13 to 2/3 is `between 23.1% and 66.6%`.
- The two ends never meet or cross. A leeway from 50.01% to 50.04% is `between 50.01% and 50.04%`.
- The range includes the probability that you gave, which may equal an end. If you gave 0.02%, a
  leeway from 0.01% up is `between 0.01% and 100.00%`.

At a flip, a line gives one percentage.
- A plain "is at" is exact. A flip at 1/10 `is at 10.0%`.
- "Is at about" gives the nearest percentage, and the tie isn't exactly there. A flip at 3/13
  `is at about 23.1%`.
- A flip is shown as 0% or 100% only if it's exactly there. One at 1/1000001 `is at about 0.0001%`.

## Speed and memory
Apart from those about inspections, each call takes under a second on 1,000 actions by 1,000
conditions, with payoffs in cents that fit in an Int, and odds whose common denominator has up to
1,000 digits. bench/tables.stet times them on awkward tables, where the slowest took about 0.6
seconds. `flips` and `leeway` take about 0.2 seconds on 100,000 actions by 2 conditions.

Each call about inspections takes under a second on 50 actions by 50 conditions, in cents and whole
percentages, with 10 inspections of 10 results each. The slowest in the benchmark took about 0.05
seconds. With those inspections on 1,000 by 1,000, `decision_flips` takes about 5 seconds.

The time for the decision's flips, leeway or line grows only a little faster than the number of an
inspection's results. One with 1,000 takes about 0.3 seconds on 50 by 50, and one with 20,000 about
as long on 2 by 2. It also grows with the square of the chances' digits. The exact binomial chances
for a sample of 2,000 items have up to 4,000 digits, and each of those calls then takes 2 to 4
seconds on 2 by 2. Twice the items take about six times as long.

Two things cost more:
- **Payoffs whose common denominator is long.** A table keeps all its payoffs over one denominator.
  Ratios make it long: with denominators of up to a million, 100 by 100 takes about 300 MB, and 200
  by 200 nearly 4 GB. Among decimals, the one with the most places sets it. So a table of 300 by 300
  in cents takes about 22 MB, but about 384 MB if just one payoff is 1e-4999.
- **`without_dominated` may compare every pair of actions.** It takes about 4 seconds on 1,000 by
  1,000 if the cents don't fit in an Int, about 5 on 30,000 by 2, and up to a minute on
  100,000 by 2.

## What's proved
These hold on tables and numbers of any size.
- **No call panics or runs forever.** A call can still run out of memory.
- **Fractions.** Arithmetic and comparisons are exact. Fractions are in their lowest terms, so two
  are `==` just if they have the same value. When `parse` or `parse_all` accepts a number, it gives
  the exact value of the digits and exponents that it found. Finding those in the text is only
  tested.
- **Input.** `Table`, `Probabilities` and `Ranges` accept just what "Calls" above says, and keep it
  as given. `choose` and `scores` refuse only odds for the wrong number of conditions. `flips` and
  `leeway` also refuse an unknown condition or one that can't shift, and nothing else. A condition
  can't shift if it's the only one, or if there are three or more and you gave no probabilities or
  made it certain.
- **Choosing.** Regrets and scores are exact, and `choose` returns every action with the best score
  and no other. For ranges, some allowed probabilities give the score, and none give a worse one.
  An action that's worse than another under every condition is never picked.
- **Removing.** `without_dominated` keeps exactly the actions that aren't dominated, and there's
  always one.
- **Flips.** At each flip, the `tied` actions, of which there are two or more, have exactly the
  reported expected payoff, and every other has less. The actions `below` and `above` are some of
  those, but not all, and are exactly the choice all the way to the next flip on that side, or else
  to 0 or 1. A side is empty only below 0 or above 1. The flips are in rising order, and the choice
  changes nowhere else.
- **Leeways.** `leeway` and `decision_leeway` give the current choice or decision, the given
  probability, and the nearest flip on each side, if there is one. The same actions or options are
  best at every probability strictly between `down` and `up`.
- **Inspections.** `Inspection` accepts just what "Calls" above says, and keeps it as given.
  The calls refuse only an inspection or odds for the wrong number of conditions, two inspections
  with one name, and a shift that `flips` refuses.
- **Results.** Each result's chance, and the probabilities after it, follow Bayes' rule exactly.
  After any result that can happen, you get all the best actions and no others, and their exact
  payoff. An action that's worse than another under every condition is never picked.
- **Worth.** Some plan of what to do after each result gains exactly the worth, and none gains more.
  The worth is never below 0 or above the ceiling. The ceiling and the payoff after the cost are
  exact.
- **The decision.** It has every option with the highest expected payoff after costs, and no other,
  and that payoff is exact.
- **The decision's flips.** At each, the `tied` options have exactly the reported expected payoff,
  and every other has less. The options `below` and `above` are among those, and are exactly the
  best all the way to the next flip on that side, or else to 0 or 1. A side is empty only below 0 or
  above 1, and at least one that isn't empty differs from `tied`. The flips are in rising order, and
  the best options change nowhere else.
- **Lines.** A line is refused only if its leeway is, or the places aren't from 0 to 12. It begins
  with just the leeway's actions or options, in the same order, and then names the condition.
  Rounding a leeway never takes an end past its flip, or past the given probability. At a flip,
  rounding gives 0 or 100 percent only if the flip is exactly there. That the line shows those
  rounded numbers is only tested, like everything else after its "is".
- **Order.** Every list of actions has each at most once, in the table's order. Every list of
  options has each at most once, with acting now first and the rest in their list's order.

The proofs take the claims of Stet's `big` package and standard library as given. `stet prove` also
reports that it assumes some unproved library code works as its authors say. `stet add` checks the
proof that nothing panics, which can take a minute or two. It then mentions some calls of `panic`
and a loop that may not end, but the proofs rule those out.

## What's only tested
- Which texts `parse` and `parse_all` accept, and how they split one into a sign, digits, an
  exponent and a divisor, including that `%` divides by 100.
- Printing a fraction or an option, `to_fixed` and `to_float`.
- That a line's ending is true: its range includes the given probability and never reaches past a
  flip, a plain "is at" is exact, and "is at about" is the nearest percentage, which is never 0 or
  100. Generated lines are read back and checked against the plain model, described below.
- How many places a line shows.
- Which error a refusal gives, and its message.
- That least expected regret picks as expected value does when the probabilities are exact, and that
  removing dominated actions changes no best score.
- That the examples above print what they show, by test/readme.sh.
- Speed, by test/large.sh. Memory use isn't tested.
- That a separate program can be released, whichever calls it makes, by slow/release.sh. That takes
  some minutes, so `stet test --scripts` doesn't run it.

The criteria, removal, flips and leeway are also compared with a plain model, on generated tables of
up to 7 conditions whose numbers have up to 130 bits and unrelated denominators. So are the calls
about inspections, where the model writes out a row for every plan to find the worth.
