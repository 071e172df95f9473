Not checked
  Up has no ion balance, which needs ions of both signs.
  Adit has no ion balance, which needs ions of both signs.
  Side has no ion balance, which needs ions of both signs.
  Batch A1 has no blank for NO3, Zn, B.
  Batch A3 has no blank for NO3.
  Batch A2 has no blank for NO3, Cl2.
  B has no holding time.
  NO3 (total) in Up may be late: sampled on 2027-01-04 and analyzed on 2027-01-07 (limit 2,880 minutes).
  NO3 (total) in FB may be late: sampled on 2027-01-04 and analyzed on 2027-01-06 (limit 2,880 minutes).
  NO3 (total) in Side may be late: sampled on 2027-01-03 and analyzed on 2027-01-05 (limit 2,880 minutes).
  Cl2 (total) in Up may be late: sampled on 2027-01-04 and analyzed on 2027-01-05 (limit 15 minutes).

0 of 10 controls failed, leaving 0 of 8 results in doubt.
