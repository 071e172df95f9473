Failed controls
  F1 paired samples disagree
      Zn (total) in Up is 90 ug/L, but 110 ug/L in Up-2: 20.0% apart (limit 12.5%).
      Weakens lines 4, 5.
  F2 paired samples disagree
      Pb (total) in Up is 0.2 ug/L, but 0.3 ug/L in Up-2: 40.0% apart (limit 25%).
      Weakens lines 6, 7.

Doubtful results
  Line 4: Zn (total) in Up, 90 ug/L, batch B1
      Cause: paired samples disagree (F1)
  Line 5: Zn (total) in Up-2, 110 ug/L, batch B1
      Cause: paired samples disagree (F1)
  Line 6: Pb (total) in Up, 0.2 ug/L, batch B1
      Cause: paired samples disagree (F2)
  Line 7: Pb (total) in Up-2, 0.3 ug/L, batch B1
      Cause: paired samples disagree (F2)

Passed near the detection limit
  Lines 2, 3: Cd (total) in Up is 0.1 ug/L, but 0.15 ug/L in Up-2: 40.0% apart (limit 35%).

Not checked
  Up has no ion balance, which needs ions of both signs.
  Up-2 has no ion balance, which needs ions of both signs.
  Batch B1 has no blank for Cd, Zn, Pb, Cu.

2 of 14 controls failed, leaving 4 of 9 results in doubt.
