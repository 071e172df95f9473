Failed controls
  F1 paired samples disagree
      Zn (total) in Up is 10 ug/L, but 30 ug/L in Up-2: 100.0% apart (limit 20%).
      Weakens lines 2, 3.
  F2 contaminated blank
      Zn (total) in Lab is 3 ug/L, in batch M1.
      Weakens line 2.
  F3 holding time not met
      Zn (total) in Up-2 was sampled on 2027-01-04 and analyzed on 2027-08-02 (limit 259,200 minutes).
      Weakens line 3.

Doubtful results
  Line 2: Zn (total) in Up, 10 ug/L, batch M1
      Cause: paired samples disagree (F1)
      Cause: contaminated blank (F2)
  Line 3: Zn (total) in Up-2, 30 ug/L, batch M2
      Cause: paired samples disagree (F1)
      Cause: holding time not met (F3)

Not checked
  Up has no ion balance, which needs ions of both signs.
  Up-2 has no ion balance, which needs ions of both signs.

3 of 5 controls failed, leaving 2 of 4 results in doubt.
