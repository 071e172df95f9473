Failed controls
  F1 dissolved above total
      Zn in A is 2 ug/L dissolved, but <0.5 ug/L in total.
      Weakens lines 2, 3.

Doubtful results
  Line 2: Zn (dissolved) in A, 2 ug/L, batch B1
      Cause: dissolved above total (F1)
  Line 3: Zn (total) in A, <0.5 ug/L, batch B1
      Cause: dissolved above total (F1)

Not checked
  A has no ion balance, which needs ions of both signs.

1 of 5 controls failed, leaving 2 of 3 results in doubt.
