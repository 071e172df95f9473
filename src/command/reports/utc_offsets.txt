Failed controls
  F1 holding time not met
      NO3 (dissolved) in Up was analyzed 2,881 minutes after sampling (limit 2,880).
      Weakens line 3.
  F2 holding time not met
      Zn (total) in Up was analyzed 1 minute before sampling, so one of the times is wrong.
      Weakens line 4.

Doubtful results
  Line 3: NO3 (dissolved) in Up, 1.8 mg/L, batch A2
      Cause: holding time not met (F1)
  Line 4: Zn (total) in Up, 14 ug/L, batch A3
      Cause: holding time not met (F2)

Not checked
  Up has no ion balance, which needs ions of both signs.
  Batch A1 has no blank for NO3.
  Batch A2 has no blank for NO3.
  Batch A3 has no blank for Zn.

2 of 4 controls failed, leaving 2 of 3 results in doubt.
