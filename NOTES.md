# Notes

## Open questions
None.

## Rules that must always hold
1. A result below the detection limit may be anything from zero to that limit, and a control fails only if it would fail for every such value. A negative value either gives the very report that `ND` would, or is refused with its line.
2. A contaminated blank never casts doubt on another substance, or on another batch.
3. A result is late only when it's at least a whole minute over its holding time, for every time of day that a date alone allows. One that was really late either fails or is listed as one that may be late. Leaving off a time of day never changes what any other control finds or weakens.
4. Every result that a failed control weakens is listed with that cause, and no other result is listed.
5. A unit mistake is suggested only if the other unit would mend a failed control and break none, under the same tolerances and allowances as the verdicts. It's "likely" only if it would mend two or more of that result's own failed controls, and never on the evidence of other samples alone.
6. Advice on units, the note on a missing pH and the lines under "Not checked" change no verdict, doubtful result, count or exit code.
7. A table that can't be understood is refused, with its line. No row is skipped or guessed at.
8. An allowance only excuses, and never silently. The controls that would fail with every allowance at 0 are exactly those that still fail, together with those listed as passed near the detection limit.
9. One substance's tolerances never change a balance's verdict, or what another substance's controls find or weaken.

## Other rules

### Tables
- A second result for one sample, substance and fraction is refused, except that a blank may be run in several batches. So is a month with no results, and a row that isn't a concentration, such as conductivity.
- Names are matched exactly, apart from spaces around them, since Co isn't CO. Headings, units and keywords may be in any case, except that a capital Greek mu is refused, since `ΜG/L` looks like `MG/L`.
- Two columns with the same heading are refused, even if neither is used.
- The test for joined rows covers headings too. A row needs one comma fewer than the table has headings, counting those that are ignored. A CR with no LF doesn't start a line.
- `-0.000` is zero and not negative, so it needs no detection limit.
- A date alone has to be written as `2027-01-06` is, and `24:00` belongs to the next day.
- A table in the month's folder can't be a link that leads out of it.

### Controls
- Seconds are dropped from the time that passed, and not from each clock time. So 48 hours and 59 seconds meets a limit of 48 hours, and an analysis may be up to 59 seconds before its sampling if both have full times. Without UTC offsets, a change of the clocks isn't seen.
- A date alone runs to the last instant of its day. So a sample of 2027-01-04 with a limit of 48 hours is late from 2027-01-07 00:01, or from 2027-01-08 if the analysis has only a date too.
- Hydroxide isn't counted, so limed water near pH 12 fails its balance unless its alkalinity is given.
- A pair's pH and sampling times aren't compared.
- For an allowance, `<0.5` has a limit of 0.5 even if its row's `detection_limit` is empty, and a limit of 0 gives no allowance.
- A blank that was analyzed late still vouches for its batch.

### Advice on units
- A suggestion has to bring its result nearer to a related one, if there is any: its partner in the control, its total, or a middling result for that substance. It's borne out if that result was detected above zero, and then it displaces those that aren't.
- A failure singles a suggestion out if the result's own total or its partner in that control bears it out, and no remaining suggestion for another result takes as few wrong labels or explains more failures. Only such a suggestion can be "likely". A result keeps the last suggestion that was singled out for it, likely or not, or else its first.
- The two failures that likely advice mends are balances, pairs or dissolved results over their totals, since no unit mends a blank or a holding time. The second counts even if it wouldn't have led to the suggestion by itself.
- Each suggestion is tried alone, so two of them may be alternatives. It gives a row's detection limit the new unit too. A control that passes by its allowance counts as passed, both before the suggestion and after it.
- The suggestions for a failed balance are rivals. So one ion's tolerances, by ruling its own suggestion in or out, can change the advice on another ion.

### "Not checked"
- It doesn't list a dissolved result that has no total, or the holding time of a blank that has no sampling time.
- Blanks of either fraction count in judging whether one is sensitive enough, and a blank of `0` with no limit always is. The "has no blank for" lines come before those on sensitivity, and both go by the order of each substance's first stream or duplicate result in the batch.
- Each result that may be late has its own line, a blank's too, in the order of results.csv.
- The lines on numbers that were read as below the limit cover every kind of sample. Batches, and the substances within each, go by the order of their first such row.
