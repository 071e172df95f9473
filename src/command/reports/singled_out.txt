Failed controls
  F1 ions out of balance
      Up has 2.000 meq/L positive and 2000.000 negative: 99.9% apart (limit 10%).
      No pH was given, so hydrogen ions weren't counted.
      Weakens lines 2, 3.
  F2 paired samples disagree
      Ca (dissolved) in Up is 40 mg/L, but 40 ug/L in Up-2: 199.7% apart (limit 20%).
      Weakens lines 2, 4.
  F3 paired samples disagree
      SO4 (total) in Up is 96 g/L, but 96 ug/L in Up-2: 200.0% apart (limit 20%).
      Weakens lines 3, 5.

Doubtful results
  Line 2: Ca (dissolved) in Up, 40 mg/L, batch B
      Cause: ions out of balance (F1)
      Cause: paired samples disagree (F2)
      Possible unit mistake: read it as 40 ug/L
  Line 3: SO4 (total) in Up, 96 g/L, batch A
      Cause: ions out of balance (F1)
      Cause: paired samples disagree (F3)
      Possible unit mistake: read it as 96 mg/L
  Line 4: Ca (dissolved) in Up-2, 40 ug/L, batch A
      Cause: paired samples disagree (F2)
  Line 5: SO4 (total) in Up-2, 96 ug/L, batch B
      Cause: paired samples disagree (F3)

Not checked
  Weir has no ion balance, since it lacks SO4.
  Batch B has no blank for Ca, SO4.
  Batch A has no blank for SO4, Ca.

3 of 9 controls failed, leaving 4 of 5 results in doubt.
