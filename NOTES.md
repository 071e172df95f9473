# Notes

## Open questions
- **How far does a contaminated blank reach inside its batch?** SPEC.md says only what it can't touch. Here it weakens detected results of either fraction up to 10 times the blank's amount, as is usual in data review. Larger results, and those below the detection limit, stand.
- **What are the tolerances?** SPEC.md gives none. The defaults are 10% for the ion balance, 20% for paired samples, and no margin for a dissolved amount over its total. Each is an option.
- **Where are seconds dropped?** Here, from the time that passed and not from each clock time. So 48 hours and 59 seconds meets a limit of 48 hours.

## Rules that must always hold
1. A result below the detection limit may be anything from zero to that limit. A control fails only if it would fail for every such value.
2. A contaminated blank never casts doubt on another substance, or on another batch.
3. A result is late only when it's at least a whole minute over its holding time.
4. Every result that a failed control weakens is listed with that cause, and no other result is listed.
5. A unit mistake is suggested only if the other unit would mend a failed control and break none. It never changes a verdict.
6. A table that can't be understood is refused, with its line. No row is skipped or guessed at.
