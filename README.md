# waterqc

waterqc is a command that checks a month of laboratory results for the streams that leave a closed mine. It tells a restoration team which results to doubt, and why, before they rely on them.

It does that by running *controls*, which are tests that good results should pass. A control that fails *weakens* the results that could be behind it, and those results are *doubtful*. There are five kinds:

- An **ion balance** adds up the positive and the negative charge that's dissolved in one sample. Water has no overall charge, so the two sums should nearly match.
- A **dissolved amount**, which is measured in filtered water, should be no more than the **total** in the same sample.
- A **duplicate** is a second bottle of the same water. It makes a pair with its original, and their results should agree.
- A **blank** is clean water that's sent along with the samples, so anything that's found in it is contamination. It speaks for its *batch*, which is the results that the laboratory analyzed together.
- A **holding time** is the longest that a sample may wait before it's analyzed for a substance.

## Checking a month

Put the month's samples.csv, batches.csv and results.csv in one folder, and give that folder and a table of chemical constants to the command. [The tables](#the-tables) says what goes in each. This project comes with an example, so you can run these two lines from its top folder:

    stet build
    tmp/main example/2027-01 --constants example/constants.csv

The second prints [example/report.txt](example/report.txt), and exits with 1 because four controls fail. The command changes no file, and `--help` lists its options.

| Exit code | Meaning |
|-|-|
| 0 | No control failed. |
| 1 | At least one control failed. |
| 2 | The command line or a table couldn't be understood, so there's no report. |
| 3 | The report couldn't be written. |
| 141 | The report's reader stopped early, as `head` does. |

## Reading the report

A report has up to four sections, and leaves out any that's empty. Its last line counts the failed controls and the doubtful results. It names a result by its line in results.csv.

**Failed controls** gives each failure a label, shows the evidence, and says which results it weakens.

    F1 dissolved above total
        Cd in Adit is 21 mg/L dissolved, but 23 ug/L in total.
        Weakens lines 17, 18.

**Doubtful results** lists each weakened result once, with all of its causes. If a wrong unit seems to be behind a failure, it adds [advice](#advice-on-units).

    Line 17: Cd (dissolved) in Adit, 21 mg/L, batch Metals-1
        Cause: dissolved above total (F1)
        Cause: paired samples disagree (F2)
        Likely unit mistake: read it as 21 ug/L

**Passed near the detection limit** lists the controls that passed only by an [allowance](#tolerances-and-allowances). They count as passed, and weaken nothing. The example has none, but one looks like this:

    Lines 2, 3: Cd (total) in Up is 0.1 ug/L, but 0.13 ug/L in Up-2: 26.1% apart (limit 20%).

**Not checked** says where the lack of a failure proves little. Read it even if the exit code is 0, since a month with no blanks and no balances can pass. It lists these, in this order:

1. A sample has no results, or lacks the ions that a balance needs.
2. A duplicate's result has no result in its original to pair with.
3. A batch has no blank for a substance, or none that's sensitive enough.
4. A substance has no holding time.
5. A result may be late, because it has a date with no time of day.
6. A batch has numbers that were read as below their detection limit.

## How results are judged

| Control | It fails when | It weakens | Its option |
|-|-|-|-|
| Ion balance | positive and negative charge differ by over 10% of their sum | the results that were added up | `--balance PERCENT` |
| Dissolved within total | the dissolved amount is above the total | both | `--dissolved PERCENT` allows a margin |
| Paired samples | they differ by over 20% of their mean | both | `--duplicate PERCENT` |
| Blank | anything is detected in it | detected results for that substance in that batch, up to 10 times the blank's | `--blank-factor N` |
| Holding time | the analysis is a whole minute or more late, or before the sampling | that result | |

### Detection limits

A detection limit is the smallest amount that the laboratory can measure. A result below it, such as `<0.05` or `ND` (not detected), is a range from zero to that limit. A control fails only if no value in the range would pass. If the number after `<` and the row's detection limit differ, the larger counts.

A bare number under its row's detection limit counts as below it too. But a limit in the wrong unit would then hide failures, so if such a number is above zero, "Not checked" has a line for its batch:

    Batch A has numbers for Zn, Cd that were read as below the detection limit.

A negative value such as `-0.002` is read as `ND` if it's no further below zero than its row's detection limit. One that's further below is refused, since it may be a code such as `-9999`.

### Ion balances

A balance uses each ion's dissolved result, or else its total. It needs a result for every major ion, and ions of both signs. Blanks aren't balanced.

Acid water won't balance without its pH, which measures its hydrogen ions. A sample with no pH is balanced without them, and if it then fails with too little positive charge, the report says so. A duplicate with no pH has its original's.

### Duplicates and blanks

Each of a duplicate's results is paired with the same substance and fraction in its original. It needn't repeat them all.

A contaminated blank weakens both dissolved and total results. Results that are larger than the blank factor allows, or below the detection limit, stand. The blank is a failed control even if it weakens nothing.

A blank of `<0.5 mg/L` says nothing about a result of 2 ug/L. So if every blank for a substance in a batch is below a limit that's higher than some amount that was found there, "Not checked" says that the batch has no blank sensitive enough.

### Holding times

A date with no time of day stands for any time of that day. A result is late only if it would be at every such time, so one that's up to two days over its limit may pass. It's before its sampling if it's dated on an earlier day. Either failure gives the two days in place of the minutes that passed:

    NO3 (total) in Up was sampled on 2027-01-04 and analyzed on 2027-01-11 (limit 2,880 minutes).

A result that passes, but would be a whole minute or more late at some such time, still counts as passed. It's listed under "Not checked", so that you can ask the laboratory for the times:

    NO3 (total) in Up may be late: sampled on 2027-01-04 and analyzed on 2027-01-07 (limit 2,880 minutes).

With two dates alone and a holding time of under 1,439 minutes, a result may be late even if it was analyzed on the day of its sampling.

### Tolerances and allowances

The options in the table above set the tolerances for every substance.

Near the detection limit, noise is a large share of a result. With `--allowance N`, a pair, or a dissolved result and its total, that would fail by its percentage passes if the two differ by no more than N times the lower of their detection limits. N is from 0 to 10, with up to two decimal places, and is 0 by default. Both results need a limit, and the allowance is never added to the percentage.

`--tolerances FILE` gives a substance its own tolerances and allowance. They replace the options for both of its fractions, whether they're stricter or looser.

### Advice on units

For a detected result, the report may suggest a unit that's 1,000 times larger or smaller, but only if that would mend a failed control and break none. It tries the unit under the same tolerances and allowances as the verdicts. The advice may extend to that substance in the whole sample or batch.

A unit mistake is "likely" only if all of these hold, and any other advice is "possible":

- It would mend at least two failed controls that this very result is in, since one can't settle which result is wrong.
- The same water bears it out, by the result's own total or its partner in a failed control. Other samples aren't enough, since water from the mine may really carry 1,000 times as much as a clean stream.
- No other result is as good a suspect for that failure.

Either kind may name a right result, while the wrong one gets no advice, so ask the laboratory before you change a result.

## The tables

All the tables are comma-separated UTF-8, and the one of tolerances is optional. Each column below has to be there, and others are ignored. Cells in the columns marked * may be empty. A table that can't be understood is refused, with its line.

| Table | Column | Holds |
|-|-|-|
| constants | `substance` | its name |
| | `molar_mass`\*, `charge`\* | g/mol of the form that's reported, and a charge such as `+2`. With no charge it's left out of the ion balance, which suits trace metals. Alkalinity as CaCO3 is `100.087` and `-2`. |
| | `major`* | `yes` if a sample can't be balanced without it |
| | `holding_time`* | such as `15min`, `48h` or `28d` |
| samples.csv | `sample`, `kind` | its name, and `stream`, `blank` or `duplicate` |
| | `sampled_at` | such as `2027-01-04 09:30`, `2027-01-04T09:30+01:00` or the date alone, `2027-01-04`. A blank needn't have one. |
| | `duplicate_of`* | the stream sample that a duplicate repeats |
| | `ph`* | the pH, whose hydrogen ions count in the balance |
| batches.csv | `batch`, `analyzed_at` | its name, and when it was analyzed, in the same forms |
| results.csv | `sample`, `substance`, `batch` | names from the other tables |
| | `fraction`* | `dissolved` or `total`. Empty means total. |
| | `value`, `unit` | such as `1.5`, `<0.01` or `ND`, in `ng/L`, `ug/L` (or `µg/L`), `mg/L` or `g/L` |
| | `detection_limit`* | in the same unit. `ND` and a negative value need one. |
| tolerances | `substance` | a name from the constants, listed once at most |
| | `duplicate`\*, `dissolved`\*, `blank_factor`\*, `allowance`* | a value for the option of that name, which it replaces for this substance. An empty cell leaves the option in force, but `0` isn't empty. |

Dates and full times may be mixed. But if any time has a UTC offset then all need one, and a date alone has none.

A quoted cell may run over several lines. But one that also holds as many commas as a row needs between its cells, or more, is refused in any column, since a stray quote such as a ditto mark (`"`) may have joined two rows. If the second row also lacks a cell, the join can't be told from a comment, and isn't seen.

A million results take about 2 seconds and 500 to 600 MB, or 4 seconds and 750 MB if all may be late. If nearly all are doubtful, they can take over 10 seconds, or 1.3 GB.

## What's proved, and what's tested

### Proved

The proofs are about what the program finds. They begin once the tables have been read, end before the report is worded, and cover only runs that don't crash. The following is proved for every month that's accepted, and for all tolerances.

- **Values.** A result counts as detected exactly when it's a bare number that reaches its row's detection limit. `ND`, `<0.05` and a number under the limit stand for anything from zero to the limit. That limit is the row's, or the number after `<` if that's larger. A result is marked for the line on its batch's numbers exactly when it's a bare number, above zero and under the limit. A negative value is read as `ND` if it's within its limit of zero, and is refused otherwise. Units convert exactly.
- **Which controls run.** Every control for which the month has the results is run, and no other. No stream or duplicate sample is judged with two results for one substance and fraction.
- **Verdicts.** A control fails exactly when no values in its results' ranges would pass, either by its own tolerance or by its allowance. That includes adding up a balance's charges, and rounding them never fails water that's in balance.
- **Allowances.** Only a pair, or a dissolved result and its total, gets one, and only if both results have a detection limit. A control is marked as passed near the detection limit exactly when it passes, but would fail with no allowance. An allowance never passes a result that has to be over 11 times its partner.
- **Each substance's tolerances.** One that's given replaces the option, and the option applies otherwise. Adding, changing or removing a substance's row changes no balance's verdict, and nothing that another substance's controls find or weaken.
- **Holding times.** With two full times, a result fails exactly when it was analyzed a whole minute or more over its limit, or a whole minute or more before its sampling.
- **Dates alone.** A result fails exactly when it has to be a whole minute or more late, or has to be before its sampling, whatever the missing time of day was. So leaving off a time never fails a result that was analyzed in time and no earlier than its sampling. One that's two days and a minute late, or a day before its sampling, still fails. One that was really late either fails or is recorded as one that may be late.
- **Contaminated blanks.** One weakens exactly the stream and duplicate results for its substance, in its batch, that were detected above zero and at no more than the blank factor times its amount. It never weakens another substance or batch.
- **Coarse blanks.** A substance's blanks in a batch are too coarse exactly when there's at least one, all are below their limits, and a result was detected, above zero, at less than each of those limits.
- **Tracing.** Every control that fails is recorded, with the lines of just the results that it weakens. Each of those results is doubtful with that cause, and no other result is doubtful.
- **Advice on units.** A suggested unit is 1,000 times larger or smaller, and is for a detected result in a failed control. Taken alone, it mends that control and breaks none that passed. It's "likely" only if it mends two different failed controls that the result is in, and the result's own total, or its partner in a failed control, was detected above zero. Advice changes no verdict and no doubt. None of this shows that it names the result that's really wrong.
- **The command.** Each option sets its own tolerance. Once its command line is accepted, it exits with 0 only if it ran the controls and none failed, and with 1 only if one failed.

### Only tested

- **Reading the tables.** Tests check that no row is dropped, that whole rows joined by two stray quotes are refused, and that each cell goes to the right place. They cover numbers, units' names, dates, times, holding times such as `48h`, a duplicate's pH, and the table of tolerances.
- **Refusals.** Tests check that good tables are accepted, and that bad ones are refused with their line. That includes a second result for one sample, substance and fraction, so that neither hides the other.
- **Dates alone.** Tests check that leaving off a time of day changes nothing that the other controls find or weaken.
- **The pH.** The charge that a pH stands for is tested, and the proofs of a balance take it as given.
- **The report.** Tests check its words, figures and order, the note on a missing pH, and that no control is counted twice. They also check the "Not checked" list: which blanks are gathered to judge whether they're too coarse, that no other result is listed as one that may be late, and that each batch's marked numbers are gathered.
- **Advice on units.** Tests check that it's given when it should be. They check the other conditions for "likely", which are that the two amounts point to that unit, and that no other result is as good a suspect. They also cover the step that gives results the suggested unit in order to try it, which the proof of advice takes as given.
- **The command.** Tests check the default tolerances and allowance, and that a wrong command line exits with 2.

Besides examples, the tests compare the report's failures, notes, doubts, controls that passed by an allowance, "Not checked" list and counts with a plain model. They use generated months with varied tolerances and allowances for each substance, times, dates alone, duplicates, blanks and ways to write a limit.

They also plant a wrong unit in a clean month, for one substance, on a row, a sample or a batch. If a control fails, the mistake has to be named, and no right result may be called a likely one. With a wrong unit on a whole bottle, they ask only that no right result is called likely. A wrong unit on all of a batch's substances isn't covered.

### Checked at run time

Tracing relies on each result starting on a later line than the one before it, and every run checks that. Arithmetic that isn't proved to fit is checked too, and a script tries the largest numbers.

## Working on the program

[SPEC.md](SPEC.md) is the brief, and [NOTES.md](NOTES.md) has the rules that must always hold, and the finer ones that this page leaves out. A change has to pass `stet prove --thorough` and `stet test --thorough --scripts`.

A run goes through four modules in src/: `tables` reads the month, `plans` finds its controls, `reviews` runs them and asks `unit_mistakes` for advice, and `report` words the outcome. A module's tests are beside it. Those of the whole command are in src/main.tests and, by subject, in src/command/, where reports/ has the whole reports that they expect.
