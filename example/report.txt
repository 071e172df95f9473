Failed controls
  F1 dissolved above total
      Cd in Adit is 21 mg/L dissolved, but 23 ug/L in total.
      Weakens lines 17, 18.
  F2 paired samples disagree
      Cd (dissolved) in Adit is 21 mg/L, but 22 ug/L in Adit-2: 199.6% apart (limit 20%).
      Weakens lines 17, 26.
  F3 contaminated blank
      Zn (total) in Field-blank is 6 ug/L, in batch Metals-1.
      Weakens line 10.
  F4 holding time not met
      NO3 (total) in Upstream was analyzed 2,960 minutes after sampling (limit 2,880).
      Weakens line 7.

Doubtful results
  Line 7: NO3 (total) in Upstream, 1.9 mg/L, batch Anions
      Cause: holding time not met (F4)
  Line 10: Zn (total) in Upstream, 14 ug/L, batch Metals-1
      Cause: contaminated blank (F3)
  Line 17: Cd (dissolved) in Adit, 21 mg/L, batch Metals-1
      Cause: dissolved above total (F1)
      Cause: paired samples disagree (F2)
      Likely unit mistake: read it as 21 ug/L
  Line 18: Cd (total) in Adit, 23 ug/L, batch Metals-1
      Cause: dissolved above total (F1)
  Line 26: Cd (dissolved) in Adit-2, 22 ug/L, batch Metals-1
      Cause: paired samples disagree (F2)

Not checked
  Batch Metals-2 has no blank for Ca, Mg, Fe, Cd, Zn.

4 of 71 controls failed, leaving 5 of 45 results in doubt.
