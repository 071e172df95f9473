# Notes

## Open questions
None.

## Rules that must always hold
1. A result below the detection limit may be anything from zero to that limit. A control fails only if it would fail for every such value.
2. A contaminated blank never casts doubt on another substance, or on another batch.
3. A result is late only when it's at least a whole minute over its holding time. A date alone may be any time of that day, so the result has to be late for every such time.
4. Every result that a failed control weakens is listed with that cause, and no other result is listed.
5. A unit mistake is suggested only if the other unit would mend a failed control and break none, under the same tolerances and allowances as the verdicts. It never changes a verdict.
6. A table that can't be understood is refused, with its line. No row is skipped or guessed at.
7. Results from other samples alone never make a unit mistake "likely". Nor is one "likely" unless it would mend two or more of that result's own failed controls.
8. A negative value either gives the very report that `ND` would, or is refused with its line.
9. A note on a missing pH, a coarse blank, a result that may be late or a number under its limit changes no failed control, doubtful result, count or exit code.
10. An allowance only excuses, and never silently. The controls that would fail with every allowance at 0 are exactly those that still fail, together with those listed as passed near the detection limit.
11. One substance's tolerances never change a balance's verdict, or what another substance's controls find or weaken.
12. With no `--allowance` and no `--tolerances`, nothing is excused, and every substance has the same tolerances.
13. A month in which every time is given in full is judged and worded as if dates alone weren't accepted.
14. Leaving off a time of day never changes what a balance, a dissolved result and its total, a pair or a blank finds or weakens.
15. With a date alone, a result that was really late either fails or is listed as one that may be late.

## Other rules
- The default tolerances are 10% for the ion balance, 20% for paired samples, and no margin for a dissolved amount over its total.
- Seconds are dropped from the time that passed, and not from each clock time. So 48 hours and 59 seconds meets a limit of 48 hours.
- A date alone runs to the last instant of its day. So a sample of 2027-01-04 with a limit of 48 hours is late from 2027-01-07 00:01, or from 2027-01-08 if the analysis has only a date too.
- If either cell is a date alone, an analysis is before its sampling exactly when it's on an earlier day, even the day before. The minute's grace for unrecorded seconds is only for two full times.
- If either cell is a date alone, a failed holding time gives the two days in place of the minutes that passed. `24:00` belongs to the next day.
- Each result that may be late has its own line, a blank's too, in the order of results.csv. These follow the lines on samples, pairs, blanks and missing holding times. With a limit of under 1,439 minutes, two dates alone may be late even if they're the same day.
- Checks that couldn't be made don't change the exit code, so a month with no blanks and no balances can exit with 0.
- A number from zero up to its row's detection limit, but not reaching it, counts as below the limit. If a value such as `<0.05` and that column differ, the larger is the limit.
- The lines on numbers that were read as below the limit come last under "Not checked". They cover every kind of sample. Batches, and the substances within each, go by the order of their first such row.
- `-0.000` is zero and not negative, so it needs no detection limit.
- The balance uses an ion's dissolved result, or else its total. It needs measured ions of both signs, and blanks aren't balanced.
- A duplicate with no pH has its original's.
- A sample with no pH is balanced without hydrogen ions. If it then fails with more negative charge than positive, the failure says that no pH was given.
- Hydroxide isn't counted, so limed water near pH 12 fails its balance unless its alkalinity is given.
- Each of a duplicate's results is paired with the same substance and fraction in its original. It needn't repeat them all.
- A pair's pH and sampling times aren't compared.
- An allowance is counted in the lower of two results' detection limits. `<0.5` has a limit of 0.5 even if its row's `detection_limit` is empty, and a limit of 0 gives no allowance.
- A substance's own tolerance replaces the option, whether it's stricter or looser. It applies to both fractions.
- A contaminated blank weakens detected results of either fraction, up to 10 times the blank's amount by default. Larger results, and those below the detection limit, stand. It's a failed control even if it weakens nothing.
- A blank that was analyzed late still vouches for its batch.
- A batch has "no blank sensitive enough" for a substance if its blanks for it, of either fraction, are all below their detection limits, and a stream or duplicate result there was detected, above zero, at less than the lowest of those limits. A blank of `0` with no limit isn't below one. These lines follow the "has no blank for" lines, and both go by the order of each substance's first stream or duplicate result in the batch.
- A second result for one sample, substance and fraction is refused, except that a blank may be run in several batches. So is a month with no results, and a row that isn't a concentration, such as conductivity.
- Names are matched exactly, apart from spaces around them, since Co isn't CO. Headings, units and keywords may be in any case, except that a capital Greek mu is refused, since `ΜG/L` looks like `MG/L`.
- A heading is refused like any other cell if it has several lines and a row's commas. A row needs one comma fewer than the table has headings, counting those that are ignored. A CR with no LF doesn't start a line.
- Two columns with the same heading are refused, even if neither is used.
- Either all times have a UTC offset, or none do. Without one, a change of the clocks isn't seen. A date alone has no offset, and has to be written as `2027-01-06` is.
- A suggested unit is 1,000 times larger or smaller, for a detected result, and may extend to that substance in the whole sample or batch. It has to bring the result nearer to a related one, if there is any: its partner in the control, its total, or a middling result for that substance.
- A suggestion is borne out if that related result was detected above zero, and then it displaces those that aren't. It's "likely" if that result is its own total or its partner in the failed control, no remaining suggestion for another result takes as few wrong labels or explains more failures, and it mends two of the result's own failed controls. Otherwise it's "possible". Each is judged alone, so two of them may be alternatives.
- Those two are balances, pairs or dissolved results over their totals, since no unit mends a blank or a holding time. The second counts even if it wouldn't have led to the suggestion by itself.
- A suggestion gives a row's detection limit the new unit too. A control that passes by its allowance counts as passed, both before the suggestion and after it.
- The suggestions for a failed balance are rivals. So one ion's tolerances, by ruling its own suggestion in or out, can change the advice on another ion.
- "Not checked" doesn't list a dissolved result that has no total, or the holding time of a blank that has no sampling time.
- A table in the month's folder can't be a link that leads out of it.
