Failed controls
  F1 holding time not met
      NO3 (total) in Up was sampled on 2027-01-04 and analyzed on 2027-01-11 (limit 2,880 minutes).
      Weakens line 2.

Doubtful results
  Line 2: NO3 (total) in Up, 1.9 mg/L, batch A1
      Cause: holding time not met (F1)

Not checked
  Up has no ion balance, which needs ions of both signs.
  Batch A1 has no blank for NO3, Zn.

1 of 2 controls failed, leaving 1 of 2 results in doubt.
