Failed controls
  F1 ions out of balance
      Up has 0.002 meq/L positive and 2.000 negative: 99.8% apart (limit 10%).
      Weakens lines 2, 4.

Doubtful results
  Line 2: Ca (dissolved) in Up, 40 ug/L, batch A
      Cause: ions out of balance (F1)
      Possible unit mistake: read it as 40 mg/L, and likewise the other Ca in Up
  Line 4: SO4 (total) in Up, 96 mg/L, batch A
      Cause: ions out of balance (F1)

Not checked
  Batch A has no blank for Ca, SO4.

1 of 8 controls failed, leaving 2 of 5 results in doubt.
