Failed controls
  F1 ions out of balance
      Adit has 3.001 meq/L positive and 2.000 negative: 20.1% apart (limit 10%).
      Weakens lines 8, 9, 10.

Doubtful results
  Line 8: Ca (total) in Adit, 40 mg/L, batch B1
      Cause: ions out of balance (F1)
  Line 9: Fe (total) in Adit, 28 mg/L, batch B1
      Cause: ions out of balance (F1)
      Possible unit mistake: read it as 28 ug/L
  Line 10: SO4 (total) in Adit, 96 mg/L, batch B1
      Cause: ions out of balance (F1)

Not checked
  Batch B1 has no blank for Ca, Fe, SO4.

1 of 12 controls failed, leaving 3 of 9 results in doubt.
