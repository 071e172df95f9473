Not checked
  Up has no ion balance, which needs ions of both signs.
  Up-2 has no ion balance, since it lacks Ca.
  Weir has no results.
  B (total) in Up-2 has no result in Up to pair with.
  Batch A has no blank for Ca, NO3, B.
  Batch A has no blank sensitive enough for Zn.
  B has no holding time.
  NO3 (total) in Up may be late: sampled on 2027-01-04 and analyzed on 2027-01-06 (limit 2,880 minutes).
  Batch A has numbers for Zn that were read as below the detection limit.

0 of 6 controls failed, leaving 0 of 5 results in doubt.
