Failed controls
  F1 paired samples disagree
      Ca (total) in Weir is 40 mg/L, but 41 ug/L in Weir-2: 199.6% apart (limit 20%).
      Weakens lines 5, 8.
  F2 paired samples disagree
      SO4 (total) in Weir is 98 mg/L, but 99 ug/L in Weir-2: 199.6% apart (limit 20%).
      Weakens lines 6, 9.
  F3 paired samples disagree
      Zn (total) in Weir is 2 mg/L, but 2.1 ug/L in Weir-2: 199.6% apart (limit 20%).
      Weakens lines 7, 10.

Doubtful results
  Line 5: Ca (total) in Weir, 40 mg/L, batch B
      Cause: paired samples disagree (F1)
  Line 6: SO4 (total) in Weir, 98 mg/L, batch B
      Cause: paired samples disagree (F2)
  Line 7: Zn (total) in Weir, 2 mg/L, batch B
      Cause: paired samples disagree (F3)
      Possible unit mistake: read it as 2 ug/L
  Line 8: Ca (total) in Weir-2, 41 ug/L, batch B
      Cause: paired samples disagree (F1)
  Line 9: SO4 (total) in Weir-2, 99 ug/L, batch B
      Cause: paired samples disagree (F2)
  Line 10: Zn (total) in Weir-2, 2.1 ug/L, batch B
      Cause: paired samples disagree (F3)

Not checked
  Batch B has no blank for Ca, SO4, Zn.

3 of 15 controls failed, leaving 6 of 9 results in doubt.
