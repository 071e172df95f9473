Failed controls
  F1 dissolved above total
      Zn in Up is 23 ug/L dissolved, but 20 ug/L in total.
      Weakens lines 6, 7.

Doubtful results
  Line 6: Zn (total) in Up, 20 ug/L, batch B1
      Cause: dissolved above total (F1)
  Line 7: Zn (dissolved) in Up, 23 ug/L, batch B1
      Cause: dissolved above total (F1)

Passed near the detection limit
  Lines 4, 5: Cu in Up is 1.4 ug/L dissolved, but <0.5 ug/L in total.
  Lines 2, 3: Cd (total) in Up is <0.1 ug/L, but 0.3 ug/L in Up-2: 100.0% apart at best (limit 20%).

Not checked
  Up has no ion balance, which needs ions of both signs.
  Up-2 has no ion balance, which needs ions of both signs.
  Batch B1 has no blank for Cd, Cu, Zn.

1 of 9 controls failed, leaving 2 of 6 results in doubt.
