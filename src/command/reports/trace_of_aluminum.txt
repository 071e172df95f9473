Failed controls
  F1 ions out of balance
      Up has 0.002 meq/L positive and 0.999 negative: 99.7% apart (limit 10%).
      Weakens lines 2, 3, 4.

Doubtful results
  Line 2: Ca (total) in Up, 20 ug/L, batch A
      Cause: ions out of balance (F1)
  Line 3: SO4 (total) in Up, 48 mg/L, batch B
      Cause: ions out of balance (F1)
  Line 4: Al (dissolved) in Up, 8 ug/L, batch A
      Cause: ions out of balance (F1)
      Possible unit mistake: read it as 8 mg/L

Not checked
  Batch A has no blank for Ca, Al.
  Batch B has no blank for SO4.

1 of 6 controls failed, leaving 3 of 4 results in doubt.
