Failed controls
  F1 ions out of balance
      Adit has 2.000 meq/L positive and 3.000 negative: 20.0% apart (limit 10%).
      No pH was given, so hydrogen ions weren't counted.
      Weakens lines 2, 3.
  F2 ions out of balance
      Weir has 3.000 meq/L positive and 2.000 negative: 20.0% apart (limit 10%).
      Weakens lines 4, 5.

Doubtful results
  Line 2: Ca (total) in Adit, 40 mg/L, batch B1
      Cause: ions out of balance (F1)
  Line 3: SO4 (total) in Adit, 144 mg/L, batch B1
      Cause: ions out of balance (F1)
  Line 4: Ca (total) in Weir, 60 mg/L, batch B1
      Cause: ions out of balance (F2)
  Line 5: SO4 (total) in Weir, 96 mg/L, batch B1
      Cause: ions out of balance (F2)

Not checked
  Batch B1 has no blank for Ca, SO4.

2 of 9 controls failed, leaving 4 of 6 results in doubt.
