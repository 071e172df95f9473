Failed controls
  F1 contaminated blank
      Zn (total) in LB is 2 ug/L, in batch A.
      Weakens line 4.
  F2 contaminated blank
      Zn (total) in LB is 1500 ng/L, in batch B.
      Weakens no result.

Doubtful results
  Line 4: Zn (total) in Up, 0.01 mg/L, batch A
      Cause: contaminated blank (F1)

Not checked
  Up has no ion balance, which needs ions of both signs.
  Weir has no ion balance, which needs ions of both signs.
  Adit has no ion balance, which needs ions of both signs.

2 of 5 controls failed, leaving 1 of 5 results in doubt.
