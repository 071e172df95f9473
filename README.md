# waterqc

Tests a month of laboratory results from a closed mine's streams. It lists each failed control, the results that it weakens, any likely unit mistake, and the checks that it couldn't make.

    stet build
    tmp/main example/2027-01 --constants example/constants.csv

That prints [example/report.txt](example/report.txt), in which a doubtful result looks like this:

    Line 17: Cd (dissolved) in Adit, 21 mg/L, batch Metals-1
        Cause: dissolved above total (F1)
        Cause: paired samples disagree (F2)
        Likely unit mistake: read it as 21 ug/L

It exits with 0 if no control failed, 1 if any did, 2 for input that it can't understand, and 3 if the report couldn't be written. It changes no file.

## The controls

| Control | Fails when | Weakens | Option |
|-|-|-|-|
| Ion balance | positive and negative charge differ by over 10% of their sum | the results that were added up | `--balance PERCENT` |
| Dissolved within total | the dissolved amount is above the total | both | `--dissolved PERCENT` allows a margin |
| Paired samples | they differ by over 20% of their mean | both | `--duplicate PERCENT` |
| Blank | anything is detected in it | detected results for that substance in that batch, up to 10 times the blank's | `--blank-factor N` |
| Holding time | the analysis is a whole minute or more late, or before the sampling | that result | |

A result below the detection limit is a range from zero to that limit. A control fails only if no value in the range would pass.

## The tables

All four are comma-separated UTF-8, and the last three go in the month's folder. Each column below has to be there, and others are ignored. Cells in the columns marked * may be empty.

| Table | Column | Holds |
|-|-|-|
| constants | `substance` | its name |
| | `molar_mass`\*, `charge`\* | g/mol of the form that's reported, and a charge such as `+2`. With no charge it's left out of the ion balance, which suits trace metals. Alkalinity as CaCO3 is `100.087` and `-2`. |
| | `major`* | `yes` if a sample can't be balanced without it |
| | `holding_time`* | such as `15min`, `48h` or `28d` |
| samples.csv | `sample`, `kind` | its name, and `stream`, `blank` or `duplicate` |
| | `sampled_at` | such as `2027-01-04 09:30` or `2027-01-04T09:30+01:00`. A blank needn't have one. |
| | `duplicate_of`* | the stream sample that a duplicate repeats |
| | `ph`* | the pH, whose hydrogen ions count in the balance |
| batches.csv | `batch`, `analyzed_at` | its name, and when it was analyzed |
| results.csv | `sample`, `substance`, `batch` | names from the other tables |
| | `fraction`* | `dissolved` or `total`. Empty means total. |
| | `value`, `unit` | such as `1.5`, `<0.01` or `ND`, in `ng/L`, `ug/L` (or `µg/L`), `mg/L` or `g/L` |
| | `detection_limit`* | in the same unit. `ND` needs one. |

## What's proved, and what's tested

Proved, for all values:
- A result that wasn't detected spans zero to its limit. A dissolved amount and its total, a pair, and the two sums of a balance fail exactly when every value in their ranges breaks the rule.
- Each ion's charge is rounded outward, so that rounding can't fail a balance.
- A blank counts as contaminated exactly when it can't be zero, and weakens no other substance or batch.
- A result is late exactly when it's a whole minute or more over its limit.
- Of the controls that are run, exactly those that fail are kept as failures. Each result that a failure names becomes a doubt with that cause, and no other does.

Only tested, by examples and in part against a plain model: reading the tables, finding which controls to run and which results each one names, adding up the charges and the pH's share, the advice on units, and the report's text. Arithmetic that isn't proved to fit is checked at run time, and a script tries the largest numbers. A million results take about 2 seconds and 400 MB.
