Failed controls
  F1 holding time not met
      NO3 (total) in Up was sampled on 2027-01-04 and analyzed on 2027-01-12 (limit 2,880 minutes).
      Weakens line 2.
  F2 holding time not met
      NO3 (total) in Adit was sampled on 2027-01-03 and analyzed on 2027-01-10 (limit 2,880 minutes).
      Weakens line 3.
  F3 holding time not met
      NO3 (total) in Weir was analyzed 8,640 minutes after sampling (limit 2,880).
      Weakens line 4.

Doubtful results
  Line 2: NO3 (total) in Up, 1.9 mg/L, batch A1
      Cause: holding time not met (F1)
  Line 3: NO3 (total) in Adit, 0.4 mg/L, batch A2
      Cause: holding time not met (F2)
  Line 4: NO3 (total) in Weir, 1.2 mg/L, batch A2
      Cause: holding time not met (F3)

Not checked
  Up has no ion balance, which needs ions of both signs.
  Adit has no ion balance, which needs ions of both signs.
  Weir has no ion balance, which needs ions of both signs.
  Batch A1 has no blank for NO3.
  Batch A2 has no blank for NO3.

3 of 3 controls failed, leaving 3 of 3 results in doubt.
