Not checked
  Up has no ion balance, which needs ions of both signs.
  Up-2 has no ion balance, which needs ions of both signs.
  Batch B has no blank for NO3.
  Batch A has no blank for Cu, Pb.
  NO3 (total) in Up may be late: sampled on 2027-01-04 and analyzed on 2027-01-06 (limit 2,880 minutes).
  Batch A has numbers for Zn, Cd that were read as below the detection limit.
  Batch B has numbers for Pb that were read as below the detection limit.

0 of 13 controls failed, leaving 0 of 9 results in doubt.
