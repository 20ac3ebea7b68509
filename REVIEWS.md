# Reviews

## 2027-01-09, at a259037
**No bug found.**

### What I tried
All of it went through a separate program that added the package, as a user would.
- **Answers.** On 3,000 small tables, the five criteria, regrets, removal, flips, appraisals and
  decisions all matched a new brute-force model. The tables had many ties, near ties, chances of 0
  and 1, and payoffs around 2^63 and 2^128. Inspections were free, or cost exactly their worth, or
  just under it.
- **Lines.** About 78,000 lines for those tables matched the model letter for letter, at each flip,
  between flips and at 0 and 1, with 0 to 12 places. Both README examples print what they say.
- **Numbers and refusals.** 20,000 fractions of up to 400 digits read back and rounded correctly,
  as text and as floats. I also tried about 40 odd spellings, the edges of `max_digits`, odd names,
  and 2,000 results in a row, each fed into the next appraisal.
- **Size.** No call took over 6 seconds, and none broke a time that README.md gives. I tried 1,000
  by 1,000 with cents at an Int's limit or with 10 inspections, 100,000 actions, 100,000 conditions,
  10,000 tied inspections, and samples of every size from 1 to 100.
- **What's called proved.** README.md said too much about a line's percentages. In a scratch copy
  where every line ended "between 0.0% and 100.0%", all 336 claims were still proved, though 10
  tests failed. The other rules match their claims.

### For the owner to decide
NOTES.md allows each of these, but a reader of a report could be misled. The first three use the
conditions fault and fine, and the actions ship (-1,000,000, 1) and hold (0, 0). They flip when
fault is 1/1,000,001, or about 0.0001%.
1. **A line's range can leave out your own probability.** With fault at 0.01%, the line is
   `hold, while fault is between 0.1% and 100.0%`. That's true, but a reader who knows that the risk
   is 0.01% may decide to ship, and expect to lose 99. NOTES.md says "very near a flip", yet this is
   100 times the flip. Should a line take more places until its range has the given probability?
2. **"Is at about" can round a rare risk away.** At the flip, the line is
   `ship or hold, while fault is at about 0.0%`, though at 0% only ship is best. The ticket has a
   plain "is at". Is "about" wanted, and should it take more places here?
3. **A line can have more places than you asked for.** With fault at 1e-7 and 0 places, the line for
   fine is `ship, while fine is between 99.99991% and 100.00000%`. The ticket says that 0 places has
   no decimal point, and that lines should look alike. Is a true range worth that?
4. **A name can change what a line says.** One action named `fix or replace` gives the same line as
   a tie between `fix` and `replace`. One inspection named `a" or buy "b` reads as two. A name with
   a line break gives two lines. Should such names be quoted, or refused?
