Failed controls
  F1 holding time not met
      NO3 (total) in Up was sampled on 2027-01-04 and analyzed on 2027-01-20 (limit 2,880 minutes).
      Weakens line 5.

Doubtful results
  Line 5: NO3 (total) in Up, 3 mg/L, batch B
      Cause: holding time not met (F1)

Not checked
  Up has no ion balance, which needs ions of both signs.
  Batch A has no blank for Zn, Cd.
  Batch B has no blank for NO3.

1 of 3 controls failed, leaving 1 of 3 results in doubt.
