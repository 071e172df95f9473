Failed controls
  F1 dissolved above total
      Zn in W is 1.1 mg/L dissolved, but 1 mg/L in total.
      Weakens lines 4, 5.
  F2 paired samples disagree
      CN (total) in A is <1 ug/L, but 9 ug/L in A2: 160.0% apart at best (limit 20%).
      Weakens lines 2, 3.
  F3 holding time not met
      CN (total) in A2 was analyzed 2,880 minutes after sampling (limit 1,440).
      Weakens line 3.

Doubtful results
  Line 2: CN (total) in A, <1 ug/L, batch B1
      Cause: paired samples disagree (F2)
  Line 3: CN (total) in A2, 9 ug/L, batch B2
      Cause: paired samples disagree (F2)
      Cause: holding time not met (F3)
  Line 4: Zn (dissolved) in W, 1.1 mg/L, batch B1
      Cause: dissolved above total (F1)
  Line 5: Zn (total) in W, 1 mg/L, batch B1
      Cause: dissolved above total (F1)

Not checked
  A2 has no ion balance, since it lacks Ca, SO4.
  A has no ion balance, since it lacks Ca, SO4.
  W has no ion balance, since it lacks Ca, SO4.
  Acid has no results.
  FB has no results.
  Si (total) in A2 has no result in A to pair with.
  Batch B1 has no blank for CN, Zn, Si.
  Batch B2 has no blank for CN.
  Si has no holding time.

3 of 7 controls failed, leaving 4 of 5 results in doubt.
