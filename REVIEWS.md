# Reviews

These are records of the program as it was. The three bugs below have since been dealt with: their advice is now only "possible". The report now notes a result that may be late and a number under its limit, and rows joined by ditto marks are refused. The owner settled the other questions as built.

## 2027-01-08, after dates alone were accepted

### What was tried
All of it was run through the built program.
- 5,000 generated months, against a model written apart from the project's. They had dates alone, seconds, a leap day, ties, mixed units, limits, allowances and each substance's tolerances. Every failed control, weakened line, excused control and exit code agreed.
- About 50 ways to write a time and 30 to write a value, and the edges of a holding time with a date alone. Tables with a byte-order mark, other line ends, quotes or cells of several lines, and tables that were cut short, doubled, piped or reached through a link. Each was read rightly or refused.
- 4,000 realistic months with a planted wrong unit: on a row, on one substance in a sample or a batch, and on every substance in a sample or a batch. That found the bug below.
- A million results: 1.5 s and 460 MB if clean, 5 s and 1.3 GB if all are late, and 12 s if every balance fails. Nothing panicked.

### Bug: a right result is called a "likely" unit mistake, and the wrong ones get no advice
The laboratory gives one bottle, Weir-2, in ug/L in place of mg/L throughout. With mg/L on its three rows, no control fails.

    constants.csv
    substance,molar_mass,charge,major,holding_time
    Ca,40.078,+2,yes,180d
    SO4,96.06,-2,yes,28d
    Zn,65.38,+2,no,180d

    month/samples.csv
    sample,kind,sampled_at,duplicate_of,ph
    Up,stream,2027-01-04,,7
    Weir,stream,2027-01-04,,7
    Weir-2,duplicate,2027-01-04,Weir,

    month/batches.csv
    batch,analyzed_at
    B,2027-01-06

    month/results.csv
    sample,substance,fraction,value,unit,detection_limit,batch
    Up,Ca,,38,mg/L,,B
    Up,SO4,,92,mg/L,,B
    Up,Zn,,1.8,mg/L,,B
    Weir,Ca,,40,mg/L,,B
    Weir,SO4,,98,mg/L,,B
    Weir,Zn,,2,mg/L,,B
    Weir-2,Ca,,41,ug/L,,B
    Weir-2,SO4,,99,ug/L,,B
    Weir-2,Zn,,2.1,ug/L,,B

**The right answer.** The three pairs fail, and none of Weir's results is a likely mistake. NOTES.md allows "likely" only if "blaming another result would neither take as few wrong labels nor explain more failures", and blaming line 10 for the zinc takes just as few. README.md warns that the right result may be blamed where most share one wrong unit, but here it's three of nine.

**What it did.** `tmp/main month --constants constants.csv` fails the three pairs, and this is its only advice. Whoever follows it records 1,000 times too little zinc in the stream.

    Line 7: Zn (total) in Weir, 2 mg/L, batch B
        Cause: paired samples disagree (F3)
        Likely unit mistake: read it as 2 ug/L

It's common. Of 266 generated months in which one bottle's wrong unit failed a control, 189 called a right result a likely mistake. One month did so for six results.

One wrong label can do the same, though this case is more arguable, since following the advice leaves no control failed. Weir's Zn is 2.1 ug/L dissolved (meant as mg/L) and 2.05 mg/L total, and Weir-2's is 2 mg/L dissolved and 2.1 mg/L total. Weir-2's dissolved result is called a likely mistake, and Weir's gets no advice. If Weir's total is 2.15, both are "possible".

### For the owner to decide
Each was tried, and is as README.md or NOTES.md says or allows.
1. **Should a result that may be late be listed?** With dates alone, a 15-minute limit is met by an analysis dated the next day, and 48 hours by one dated three days later. It counts as a passed control, with no note, and the exit code is 0. This is NOTES.md's open question.
2. **Should a control that a high detection limit makes meaningless be listed?** 400 mg/L of Ca balances against `<2000` mg/L of SO4, with no note. Coarse blanks do get one.
3. **Should a unit be suggested even if it leaves a small failure?** Ca is 41 ug/L dissolved (meant as mg/L) and 40 mg/L total, with 98 mg/L of SO4. The balance fails, but 41 is over 40, so the only advice is the "possible" 98 ug/L of SO4 (rule 5).
4. **Should a whole sample or batch in the wrong unit be looked for?** Advice covers one substance at a time. A sample with no duplicate, all in ug/L in place of mg/L, can pass with exit code 0. Of 608 months in which a whole batch's wrong unit failed a control, 249 got no advice on any of its rows.
5. **Should a failed balance say when it used a total, or left out hydroxide?** Balanced water fails if it also has 20 mg/L of suspended iron that's given only as a total. So does limed water at pH 12 with no alkalinity.
6. **Should a cell of several lines be pointed out?** If two rows, typed by hand, end in a ditto mark (`"`) in an extra column, CSV makes them one row. The second result, which was late, went unchecked, and the exit code was 0.
7. **Are these silences still wanted?** A blank that was analyzed five weeks late fails, but still vouches for its batch. A duplicate taken two days after its original, at pH 3 against 7, is paired with no note. With no UTC offsets, 49 hours across the autumn change of the clocks meets a limit of 48.

## 2027-01-08, a second look at the same program

### What was tried
All of it was run through the built program, in places that the review above left alone.
- The command line: about 20 values for each numeric option, odd file names, a piped table of constants, and a full or closed output. Each was read rightly or refused.
- 8,000 generated months, against a separate model of the whole report: its words, figures, order, line numbers and "Not checked" list. They had mixed UTC offsets, odd names, and shuffled rows and columns. They agreed, apart from rounding in 27 balances with under 0.001 meq/L on one side. Advice, followed as it's worded, mended a control and broke none, apart from one such balance.
- 20,000 months with a few damaged bytes, in any of the five tables. None panicked, and every refusal gave its line.
- 7,000 realistic months, most with a fault that isn't a unit: swapped bottles or fractions, a dilution, or sediment. See questions 2 and 3.
- 12,000 months with one substance in a wrong unit, and with what the tests' months lack: suspended metal, results below the limit, and duplicates that repeat only some results. A right result was called a likely mistake in 101 of the 8,969 that failed a control. That found both bugs, and question 4.
- Wide and lopsided months. A million results took 26 s with 70 ions in every failed balance. 1,000 contaminated blanks in a batch of 20,000 gave a report of 900 MB. No real month is near either.

No verdict, list of doubts or exit code was found to be wrong. Both bugs are in the advice on units, and each has only one substance in the wrong unit, unlike the bug above. Run each as `tmp/main month --constants constants.csv`, with these tables:

    constants.csv
    substance,molar_mass,charge,major,holding_time
    Ca,40.078,+2,yes,180d
    SO4,96.06,-2,yes,28d
    Al,26.98,+3,no,180d
    Zn,65.38,+2,no,180d

    month/samples.csv
    sample,kind,sampled_at,duplicate_of,ph
    Up,stream,2027-01-04,,7
    Up-2,duplicate,2027-01-04,Up,
    Adit,stream,2027-01-04,,7
    Adit-2,duplicate,2027-01-04,Adit,

    month/batches.csv
    batch,analyzed_at
    A,2027-01-06
    B,2027-01-06
    C,2027-01-06

### Bug 1: calcium in the wrong unit makes a right trace of aluminum a "likely" mistake
Batch A gives Ca in ug/L in place of mg/L. Up is muddy, so nearly all of its aluminum is suspended. With mg/L on the two Ca rows, no control fails.

    month/results.csv
    sample,substance,fraction,value,unit,detection_limit,batch
    Up,Ca,,20,ug/L,,A
    Up,SO4,,48,mg/L,,B
    Up,Al,dissolved,8,ug/L,,A
    Up,Al,total,9,mg/L,,A
    Adit,Ca,,150,ug/L,,A
    Adit,SO4,,360,mg/L,,B

**The right answer.** Both balances fail, and the aluminum isn't a likely mistake. NOTES.md allows "likely" only if "blaming another result would neither take as few wrong labels nor explain more failures". The batch's Ca explains both failures, and the aluminum only one. NOTES.md does let one suggestion displace another, but gives no exception to that condition.

**What it did.** It offers the batch's Ca as "possible" under line 6, gives Up's Ca no advice, and says this. Whoever follows it records 1,000 times too much dissolved aluminum in a clean stream.

    Line 4: Al (dissolved) in Up, 8 ug/L, batch A
        Cause: ions out of balance (F1)
        Likely unit mistake: read it as 8 mg/L

Without the two Adit rows there's just one wrong label, and this is the only advice. It takes a total that's 1,000 times the dissolved amount or more, so it's rare: one wrong row did it in 6 of 3,056 months, with iron or aluminum.

### Bug 2: an adit's right zinc is a "likely" mistake when its totals have the wrong unit
The totals of Adit and its duplicate are given in ug/L in place of mg/L. Up's zinc really is in ug/L. With mg/L on lines 3 and 5, no control fails.

    month/results.csv
    sample,substance,fraction,value,unit,detection_limit,batch
    Adit,Zn,dissolved,1.2,mg/L,,A
    Adit,Zn,total,1.5,ug/L,,B
    Adit-2,Zn,dissolved,1.25,mg/L,,A
    Adit-2,Zn,total,1.55,ug/L,,B
    Up,Zn,total,14,ug/L,,B
    Up-2,Zn,total,15,ug/L,,C

**The right answer.** Both dissolved results are above their totals, and neither is a likely mistake. Changing the two totals mends as much as changing the two dissolved results, and breaks nothing. Without Up's two rows, which pass and are other water, the program calls all four "possible". This is more arguable than bug 1, since an owner might count a batch's unit as one label and two rows' as two.

**What it did.** The totals get no advice, and lines 2 and 4 both get this kind. Following it leaves no control failed, and hides the adit's zinc.

    Line 2: Zn (dissolved) in Adit, 1.2 mg/L, batch A
        Cause: dissolved above total (F1)
        Likely unit mistake: read it as 1.2 ug/L, and likewise all Zn given in mg/L in batch A

### For the owner to decide
Each was tried, and is as README.md or NOTES.md says or allows.
1. **Should a number that's under its row's detection limit be pointed out?** If zinc is in mg/L but its limit is left as 0.5 (ug/L), every result silently becomes `<0.5 mg/L`. A blank of 0.006 and a pair of 0.014 and 0.3 then pass, with no note and exit code 0. With a limit of 0.0005, both fail.
2. **Should advice be "likely" if another failure speaks against it?** Dissolved zinc is 100 times too high, at 1,750 ug/L, with a total of 21.6 and a duplicate of 17.6. It's "likely" 1,750 ng/L, which leaves the pair 164% apart. And if an adit's bottle is labeled as a clean stream's duplicate, so that every pair fails, its 13 mg/L of zinc is "likely" 13 ug/L.
3. **Should a total bear out a dissolved result in a failed balance?** Most of a metal may be suspended. Bug 1's aluminum is "likely" even when no unit is wrong, and the calcium was just measured too low.
4. **Should a duplicate be blamed for having fewer results?** Adit's zinc is in ug/L by mistake in both fractions, and its duplicate repeats only the dissolved one. The duplicate's right 7.9 mg/L is "likely" 7.9 ug/L, as that takes one wrong label and not two, and Adit's get no advice.
5. **Should a column of qualifiers be read, or refused?** Some laboratories put `<` in a column of its own. That's ignored, so a clean blank of `0.5`, with a limit of 0.5, is called contaminated and weakens its batch.
6. **Should "Not checked" say more?** It's silent on a month with no duplicate at all, and on a substance of the constants that has no results, such as cadmium. A blank for total zinc also vouches for dissolved zinc, though it may never have been filtered.
7. **Should a balance allow for bisulfate?** Near pH 2, much of the sulfate has one charge and not two. Water at pH 1.9 with 20 mg/L of Ca, 112 of Fe and 1,200 of SO4 fails by 17%, with no note, though by a rough estimate it's in balance.
