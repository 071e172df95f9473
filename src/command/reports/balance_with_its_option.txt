Failed controls
  F1 ions out of balance
      Weir has 1.000 to 2.000 meq/L positive and 3.000 negative: 20.0% apart at best (limit 12.5%).
      Weakens lines 6, 7, 8.

Doubtful results
  Line 6: Ca (total) in Weir, 20 mg/L, batch A
      Cause: ions out of balance (F1)
  Line 7: Na (total) in Weir, <23 mg/L, batch A
      Cause: ions out of balance (F1)
  Line 8: SO4 (total) in Weir, 144 mg/L, batch A
      Cause: ions out of balance (F1)

Not checked
  Batch A has no blank for Ca, SO4, Na.

1 of 12 controls failed, leaving 3 of 7 results in doubt.
