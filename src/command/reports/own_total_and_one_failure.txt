Failed controls
  F1 ions out of balance
      Adit has 0.003 meq/L positive and 2.000 negative: 99.8% apart (limit 10%).
      Weakens lines 8, 10.

Doubtful results
  Line 8: Ca (dissolved) in Adit, 40 ug/L, batch B1
      Cause: ions out of balance (F1)
      Possible unit mistake: read it as 40 mg/L
  Line 10: SO4 (total) in Adit, 96 mg/L, batch B1
      Cause: ions out of balance (F1)

Not checked
  Batch B1 has no blank for Ca, Fe, SO4.

1 of 13 controls failed, leaving 2 of 9 results in doubt.
