Failed controls
  F1 dissolved above total
      Cd in Up is 0.13 mg/L dissolved, but 0.1 ug/L in total.
      Weakens lines 2, 3.
  F2 paired samples disagree
      Cd (dissolved) in Up is 0.13 mg/L, but 0.1 ug/L in Up-2: 199.7% apart (limit 20%).
      Weakens lines 2, 4.

Doubtful results
  Line 2: Cd (dissolved) in Up, 0.13 mg/L, batch B1
      Cause: dissolved above total (F1)
      Cause: paired samples disagree (F2)
      Likely unit mistake: read it as 0.13 ug/L
  Line 3: Cd (total) in Up, 0.1 ug/L, batch B1
      Cause: dissolved above total (F1)
  Line 4: Cd (dissolved) in Up-2, 0.1 ug/L, batch B1
      Cause: paired samples disagree (F2)

Not checked
  Up has no ion balance, which needs ions of both signs.
  Up-2 has no ion balance, which needs ions of both signs.
  Batch B1 has no blank for Cd.

2 of 8 controls failed, leaving 3 of 4 results in doubt.
