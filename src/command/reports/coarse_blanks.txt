Not checked
  A has no ion balance, which needs ions of both signs.
  Batch B1 has no blank for Ni.
  Batch B1 has no blank sensitive enough for Zn, As.

0 of 17 controls failed, leaving 0 of 12 results in doubt.
