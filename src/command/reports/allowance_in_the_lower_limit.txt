Failed controls
  F1 paired samples disagree
      Pb (total) in Up is 0.1 ug/L, but 0.251 ug/L in Up-2: 86.1% apart (limit 20%).
      Weakens lines 4, 5.
  F2 paired samples disagree
      Zn (total) in Up is 6 ug/L, but 10 ug/L in Up-2: 50.0% apart (limit 20%).
      Weakens lines 6, 7.
  F3 paired samples disagree
      Cu (total) in Up is 1 ug/L, but 1.5 ug/L in Up-2: 40.0% apart (limit 20%).
      Weakens lines 8, 9.

Doubtful results
  Line 4: Pb (total) in Up, 0.1 ug/L, batch B1
      Cause: paired samples disagree (F1)
  Line 5: Pb (total) in Up-2, 0.251 ug/L, batch B1
      Cause: paired samples disagree (F1)
  Line 6: Zn (total) in Up, 6 ug/L, batch B1
      Cause: paired samples disagree (F2)
  Line 7: Zn (total) in Up-2, 10 ug/L, batch B1
      Cause: paired samples disagree (F2)
  Line 8: Cu (total) in Up, 1 ug/L, batch B1
      Cause: paired samples disagree (F3)
  Line 9: Cu (total) in Up-2, 1.5 ug/L, batch B1
      Cause: paired samples disagree (F3)

Passed near the detection limit
  Lines 2, 3: Cd (total) in Up is 0.1 ug/L, but 250 ng/L in Up-2: 85.8% apart (limit 20%).

Not checked
  Up has no ion balance, which needs ions of both signs.
  Up-2 has no ion balance, which needs ions of both signs.
  Batch B1 has no blank for Cd, Pb, Zn, Cu.

3 of 12 controls failed, leaving 6 of 8 results in doubt.
