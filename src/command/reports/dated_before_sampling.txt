Failed controls
  F1 holding time not met
      NO3 (total) in Up was sampled on 2027-01-14 but analyzed on 2027-01-06, so one of the dates is wrong.
      Weakens line 2.
  F2 holding time not met
      B (dissolved) in Up was sampled on 2027-01-14 but analyzed on 2027-01-06, so one of the dates is wrong.
      Weakens line 3.

Doubtful results
  Line 2: NO3 (total) in Up, 1.9 mg/L, batch A1
      Cause: holding time not met (F1)
  Line 3: B (dissolved) in Up, 40 ug/L, batch A1
      Cause: holding time not met (F2)

Not checked
  Up has no ion balance, which needs ions of both signs.
  Batch A1 has no blank for NO3, B.
  B has no holding time.

2 of 2 controls failed, leaving 2 of 2 results in doubt.
