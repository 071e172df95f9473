Failed controls
  F1 dissolved above total
      Zn in Adit is 1.2 mg/L dissolved, but 1.5 ug/L in total.
      Weakens lines 2, 3.
  F2 dissolved above total
      Zn in Adit-2 is 1.25 mg/L dissolved, but 1.55 ug/L in total.
      Weakens lines 4, 5.

Doubtful results
  Line 2: Zn (dissolved) in Adit, 1.2 mg/L, batch A
      Cause: dissolved above total (F1)
      Possible unit mistake: read it as 1.2 ug/L, and likewise all Zn given in mg/L in batch A
  Line 3: Zn (total) in Adit, 1.5 ug/L, batch B
      Cause: dissolved above total (F1)
  Line 4: Zn (dissolved) in Adit-2, 1.25 mg/L, batch A
      Cause: dissolved above total (F2)
      Possible unit mistake: read it as 1.25 ug/L, and likewise all Zn given in mg/L in batch A
  Line 5: Zn (total) in Adit-2, 1.55 ug/L, batch B
      Cause: dissolved above total (F2)

Not checked
  Up has no ion balance, which needs ions of both signs.
  Up-2 has no ion balance, which needs ions of both signs.
  Adit has no ion balance, which needs ions of both signs.
  Adit-2 has no ion balance, which needs ions of both signs.
  Batch A has no blank for Zn.
  Batch B has no blank for Zn.
  Batch C has no blank for Zn.

2 of 11 controls failed, leaving 4 of 6 results in doubt.
