Failed controls
  F1 ions out of balance
      Up has 0.002 meq/L positive and 2.000 negative: 99.8% apart (limit 10%).
      Weakens lines 2, 4.
  F2 dissolved above total
      Zn in Up is 1750 ug/L dissolved, but 21.6 ug/L in total.
      Weakens lines 5, 6.
  F3 paired samples disagree
      Ca (dissolved) in Up is 40 ug/L, but 40 mg/L in Up-2: 199.7% apart (limit 20%).
      Weakens lines 2, 7.
  F4 paired samples disagree
      Zn (dissolved) in Up is 1750 ug/L, but 17.6 ug/L in Up-2: 196.1% apart (limit 20%).
      Weakens lines 5, 9.

Doubtful results
  Line 2: Ca (dissolved) in Up, 40 ug/L, batch A
      Cause: ions out of balance (F1)
      Cause: paired samples disagree (F3)
      Likely unit mistake: read it as 40 mg/L
  Line 4: SO4 (total) in Up, 96 mg/L, batch A
      Cause: ions out of balance (F1)
  Line 5: Zn (dissolved) in Up, 1750 ug/L, batch A
      Cause: dissolved above total (F2)
      Cause: paired samples disagree (F4)
      Possible unit mistake: read it as 1750 ng/L
  Line 6: Zn (total) in Up, 21.6 ug/L, batch A
      Cause: dissolved above total (F2)
  Line 7: Ca (dissolved) in Up-2, 40 mg/L, batch A
      Cause: paired samples disagree (F3)
  Line 9: Zn (dissolved) in Up-2, 17.6 ug/L, batch A
      Cause: paired samples disagree (F4)

Not checked
  Batch A has no blank for Ca, SO4, Zn.

4 of 18 controls failed, leaving 6 of 9 results in doubt.
