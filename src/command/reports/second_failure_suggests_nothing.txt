Failed controls
  F1 dissolved above total
      Zn in Up is 40 mg/L dissolved, but <39 mg/L in total.
      Weakens lines 2, 5.
  F2 paired samples disagree
      Zn (dissolved) in Up is 40 mg/L, but 40 ug/L in Up-2: 199.7% apart (limit 20%).
      Weakens lines 2, 3.

Doubtful results
  Line 2: Zn (dissolved) in Up, 40 mg/L, batch A
      Cause: dissolved above total (F1)
      Cause: paired samples disagree (F2)
      Likely unit mistake: read it as 40 ug/L
  Line 3: Zn (dissolved) in Up-2, 40 ug/L, batch A
      Cause: paired samples disagree (F2)
  Line 5: Zn (total) in Up, <39 mg/L, batch A
      Cause: dissolved above total (F1)

Not checked
  Up has no ion balance, which needs ions of both signs.
  Up-2 has no ion balance, which needs ions of both signs.
  Batch A has no blank for Zn.

2 of 8 controls failed, leaving 3 of 4 results in doubt.
