Failed controls
  F1 ions out of balance
      Weir has 2.000 meq/L positive and 3.000 negative: 20.0% apart (limit 10%).
      Weakens lines 2, 3.
  F2 ions out of balance
      Weir-2 has 2.000 meq/L positive and 3.000 negative: 20.0% apart (limit 10%).
      Weakens lines 4, 5.

Doubtful results
  Line 2: Ca (total) in Weir, 40 mg/L, batch B1
      Cause: ions out of balance (F1)
  Line 3: SO4 (total) in Weir, 144 mg/L, batch B1
      Cause: ions out of balance (F1)
  Line 4: Ca (total) in Weir-2, 40 mg/L, batch B1
      Cause: ions out of balance (F2)
  Line 5: SO4 (total) in Weir-2, 144 mg/L, batch B1
      Cause: ions out of balance (F2)

Not checked
  Batch B1 has no blank for Ca, SO4.

2 of 8 controls failed, leaving 4 of 4 results in doubt.
