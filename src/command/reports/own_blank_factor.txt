Failed controls
  F1 contaminated blank
      Zn (total) in FB is 3 ug/L, in batch B1.
      Weakens line 5.
  F2 contaminated blank
      Cu (total) in FB is 0.6 ug/L, in batch B1.
      Weakens line 6.

Doubtful results
  Line 5: Zn (dissolved) in Up, 15 ug/L, batch B1
      Cause: contaminated blank (F1)
  Line 6: Cu (total) in Up, 6 ug/L, batch B1
      Cause: contaminated blank (F2)

Not checked
  Up has no ion balance, which needs ions of both signs.

2 of 6 controls failed, leaving 2 of 5 results in doubt.
