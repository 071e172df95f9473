# Reviews

## 2027-01-08, after dates alone were accepted

### What was tried
All of it was run through the built program.
- 5,000 generated months, against a model written apart from the project's. They had dates alone, seconds, a leap day, ties, mixed units, limits, allowances and each substance's tolerances. Every failed control, weakened line, excused control and exit code agreed.
- About 50 ways to write a time and 30 to write a value, and the edges of a holding time with a date alone. Tables with a byte-order mark, other line ends, quotes or cells of several lines, and tables that were cut short, doubled, piped or reached through a link. Each was read rightly or refused.
- 4,000 realistic months with a planted wrong unit: on a row, on one substance in a sample or a batch, and on every substance in a sample or a batch. That found the bug below.
- A million results: 1.5 s and 460 MB if clean, 5 s and 1.3 GB if all are late, and 12 s if every balance fails. Nothing panicked.

### Bug: a right result is called a "likely" unit mistake, and the wrong ones get no advice
The laboratory gives one bottle, Weir-2, in ug/L in place of mg/L throughout. With mg/L on its three rows, no control fails.

    constants.csv
    substance,molar_mass,charge,major,holding_time
    Ca,40.078,+2,yes,180d
    SO4,96.06,-2,yes,28d
    Zn,65.38,+2,no,180d

    month/samples.csv
    sample,kind,sampled_at,duplicate_of,ph
    Up,stream,2027-01-04,,7
    Weir,stream,2027-01-04,,7
    Weir-2,duplicate,2027-01-04,Weir,

    month/batches.csv
    batch,analyzed_at
    B,2027-01-06

    month/results.csv
    sample,substance,fraction,value,unit,detection_limit,batch
    Up,Ca,,38,mg/L,,B
    Up,SO4,,92,mg/L,,B
    Up,Zn,,1.8,mg/L,,B
    Weir,Ca,,40,mg/L,,B
    Weir,SO4,,98,mg/L,,B
    Weir,Zn,,2,mg/L,,B
    Weir-2,Ca,,41,ug/L,,B
    Weir-2,SO4,,99,ug/L,,B
    Weir-2,Zn,,2.1,ug/L,,B

**The right answer.** The three pairs fail, and none of Weir's results is a likely mistake. NOTES.md allows "likely" only if "blaming another result would neither take as few wrong labels nor explain more failures", and blaming line 10 for the zinc takes just as few. README.md warns that the right result may be blamed where most share one wrong unit, but here it's three of nine.

**What it did.** `tmp/main month --constants constants.csv` fails the three pairs, and this is its only advice. Whoever follows it records 1,000 times too little zinc in the stream.

    Line 7: Zn (total) in Weir, 2 mg/L, batch B
        Cause: paired samples disagree (F3)
        Likely unit mistake: read it as 2 ug/L

It's common. Of 266 generated months in which one bottle's wrong unit failed a control, 189 called a right result a likely mistake. One month did so for six results.

One wrong label can do the same, though this case is more arguable, since following the advice leaves no control failed. Weir's Zn is 2.1 ug/L dissolved (meant as mg/L) and 2.05 mg/L total, and Weir-2's is 2 mg/L dissolved and 2.1 mg/L total. Weir-2's dissolved result is called a likely mistake, and Weir's gets no advice. If Weir's total is 2.15, both are "possible".

### For the owner to decide
Each was tried, and is as README.md or NOTES.md says or allows.
1. **Should a result that may be late be listed?** With dates alone, a 15-minute limit is met by an analysis dated the next day, and 48 hours by one dated three days later. It counts as a passed control, with no note, and the exit code is 0. This is NOTES.md's open question.
2. **Should a control that a high detection limit makes meaningless be listed?** 400 mg/L of Ca balances against `<2000` mg/L of SO4, with no note. Coarse blanks do get one.
3. **Should a unit be suggested even if it leaves a small failure?** Ca is 41 ug/L dissolved (meant as mg/L) and 40 mg/L total, with 98 mg/L of SO4. The balance fails, but 41 is over 40, so the only advice is the "possible" 98 ug/L of SO4 (rule 5).
4. **Should a whole sample or batch in the wrong unit be looked for?** Advice covers one substance at a time. A sample with no duplicate, all in ug/L in place of mg/L, can pass with exit code 0. Of 608 months in which a whole batch's wrong unit failed a control, 249 got no advice on any of its rows.
5. **Should a failed balance say when it used a total, or left out hydroxide?** Balanced water fails if it also has 20 mg/L of suspended iron that's given only as a total. So does limed water at pH 12 with no alkalinity.
6. **Should a cell of several lines be pointed out?** If two rows, typed by hand, end in a ditto mark (`"`) in an extra column, CSV makes them one row. The second result, which was late, went unchecked, and the exit code was 0.
7. **Are these silences still wanted?** A blank that was analyzed five weeks late fails, but still vouches for its batch. A duplicate taken two days after its original, at pH 3 against 7, is paired with no note. With no UTC offsets, 49 hours across the autumn change of the clocks meets a limit of 48.
