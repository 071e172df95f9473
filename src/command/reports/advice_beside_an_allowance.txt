Failed controls
  F1 paired samples disagree
      Cd (dissolved) in Up is 0.13 ug/L, but 130 ug/L in Up-2: 199.7% apart (limit 20%).
      Weakens lines 2, 4.

Doubtful results
  Line 2: Cd (dissolved) in Up, 0.13 ug/L, batch B1
      Cause: paired samples disagree (F1)
  Line 4: Cd (dissolved) in Up-2, 130 ug/L, batch B1
      Cause: paired samples disagree (F1)
      Possible unit mistake: read it as 130 ng/L

Passed near the detection limit
  Lines 2, 3: Cd in Up is 0.13 ug/L dissolved, but 0.1 ug/L in total.

Not checked
  Up has no ion balance, which needs ions of both signs.
  Up-2 has no ion balance, which needs ions of both signs.
  Batch B1 has no blank for Cd.

1 of 5 controls failed, leaving 2 of 3 results in doubt.
