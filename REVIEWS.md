# Reviews
Nothing in the two reviews of 2027-01-09 is still open. Their bugs are fixed, the owner has answered
their questions, and README.md and NOTES.md have the rules that hold now.

## 2027-01-09, at a259037
**No bug found.**

### What I tried
All of it went through a separate program that added the package, as a user would.
- **Answers.** On 3,000 small tables, the five criteria, regrets, removal, flips, appraisals and
  decisions all matched a new brute-force model. The tables had many ties, near ties, chances of 0
  and 1, and payoffs around 2^63 and 2^128. Inspections were free, or cost exactly their worth, or
  just under it.
- **Lines.** About 78,000 lines for those tables matched the model letter for letter, at each flip,
  between flips and at 0 and 1, with 0 to 12 places. Both README examples print what they say.
- **Numbers and refusals.** 20,000 fractions of up to 400 digits read back and rounded correctly,
  as text and as floats. I also tried about 40 odd spellings, the edges of `max_digits`, odd names,
  and 2,000 results in a row, each fed into the next appraisal.
- **Size.** No call took over 6 seconds, and none broke a time that README.md gives. I tried 1,000
  by 1,000 with cents at an Int's limit or with 10 inspections, 100,000 actions, 100,000 conditions,
  10,000 tied inspections, and samples of every size from 1 to 100.
- **What's called proved.** README.md said too much about a line's percentages. In a scratch copy
  where every line ended "between 0.0% and 100.0%", all 336 claims were still proved, though 10
  tests failed. The other rules match their claims.

### For the owner to decide
NOTES.md allows each of these, but a reader of a report could be misled. The first three use the
conditions fault and fine, and the actions ship (-1,000,000, 1) and hold (0, 0). They flip when
fault is 1/1,000,001, or about 0.0001%.
1. **A line's range can leave out your own probability.** With fault at 0.01%, the line is
   `hold, while fault is between 0.1% and 100.0%`. That's true, but a reader who knows that the risk
   is 0.01% may decide to ship, and expect to lose 99. NOTES.md says "very near a flip", yet this is
   100 times the flip. Should a line take more places until its range has the given probability?
2. **"Is at about" can round a rare risk away.** At the flip, the line is
   `ship or hold, while fault is at about 0.0%`, though at 0% only ship is best. The ticket has a
   plain "is at". Is "about" wanted, and should it take more places here?
3. **A line can have more places than you asked for.** With fault at 1e-7 and 0 places, the line for
   fine is `ship, while fine is between 99.99991% and 100.00000%`. The ticket says that 0 places has
   no decimal point, and that lines should look alike. Is a true range worth that?
4. **A name can change what a line says.** One action named `fix or replace` gives the same line as
   a tie between `fix` and `replace`. One inspection named `a" or buy "b` reads as two. A name with
   a line break gives two lines. Should such names be quoted, or refused?

## 2027-01-09, at 3cca3d3
**Two bugs found.** Neither is a wrong answer.

### Bugs
1. **A program that asks where the decision flips can't be released, and that includes the second
   example in README.md.**
   - Input: run `stet new app tool`, and remove the starter's src/main.tests, src/rules.stet and
     test/run.sh. In app, run `stet add DIR decide/payoff`, and put the example from "Whether to
     inspect first" in src/main.stet. Then run `stet check --fix` and `stet release`.
   - Right answer: a release in out/. SPEC.md asks for a package that other programs import, and
     this one is the README's own, with no claim or `must` line. The first example does release.
   - What happened: `stet run` works, but nothing is released. It ends with
     `release: FAILED: the claim at deps/decide.payoff/changes.stet:25 isn't proved.` It did so with
     an empty STET_CACHE too.
   - One call of `decision_flips`, `decision_leeway` or `decision_leeway_line` is enough, even with
     no inspections. A program that calls only `decide` or `appraise` releases.
   - The caller's `stet prove --thorough` fails on the same claim. Its `stet prove deps` passes, but
     the release still fails afterward, and also with this package's proofs/found/ copied in. The
     package's own `stet release` passes, so check a fix from a separate program.
2. **The decision's leeway takes minutes on a 2 by 2 table, if the inspection is a large sample.**
   - Input: a lot is good or bad, at 90% and 10%. The actions are accept (1000, -5000) and reject
     (0, 0). One inspection costs 50 and counts the defects in n items, so it has n + 1 results.
     Their chances are exactly binomial, with 1% defective if good and 2% if bad. Ask for
     `decision_leeway_line([sample], "bad", odds)` with n = 2,000.
   - Right answer: `buy "sample", while bad is between 1.3% and 92.2%`, within seconds. A short
     Python script found both flips in exact fractions in 1.8 seconds, and `appraise` takes 0.2.
   - What happened: it gave that line after 271 seconds. It took 0.25 seconds for n = 250, 2.4 for
     500, 25 for 1,000 and 53 for 1,250. `decision_flips` took as long, where I timed it (up to 500).
   - README.md warns that the work grows with the square of the results, and gives 12 seconds for
     1,000 on 50 by 50. Here twice the results take ten times as long, on a far smaller table.

### What else I tried
I looked where the last review didn't, again through separate programs that added the package.
- **Misuse.** A caller can't edit a table's actions, forge a fraction, sort fractions by their
  numerators or use `==` on probabilities. None of those compiles. Equal fractions are one in a Set.
- **Known answers.** 200 shuffled tables of up to 1,200 actions were built around chosen flips, with
  actions that only touch there or miss by 1e-60. Every flip matched, from either condition.
- **Numbers.** 6,444 awkward fractions matched Python when reduced, rounded and made floats. They
  were near powers of 2 and 10, ratios of Fibonacci numbers, and halfway between the smallest or
  largest floats. Texts such as `1,000`, `(5)`, `1 1/2` and `1/2%` are refused, and not misread.
- **Long numbers with many of something.** No call took over 6 seconds with chances from counts of
  up to a million on 50 by 50, 200 sample sizes on offer, a sample of 500 under 100 conditions,
  10,000 inspections that are each best somewhere, or binomial odds over 3,000 conditions.

### For the owner to decide
The last review's four questions are still open. README.md or NOTES.md allows these two as well.
1. **A result that settles the condition can leave it with no leeway.** A well is dry, wet or
   soaking, and a core shows dust just if it's dry. After dust the probabilities are 1, 0 and 0, and
   `leeway_line("dry", …)` fails with "the other conditions need probabilities, and these can't all
   be 0". README.md says that any other call accepts the probabilities after a result, so a report
   with a line for each result would stop there unexpectedly. Is that wanted?
2. **`without_dominated` is slow on a tall table.** With 100,000 actions, where action i pays -i² and
   -(100,000 - i)² cents, it took 24 seconds, and `flips` took 0.15. Do such tables matter?
