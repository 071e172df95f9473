Passed near the detection limit
  Lines 4, 5: Zn in Up is 7 ug/L dissolved, but 5 ug/L in total.
  Lines 2, 3: Cd (total) in Up is 0.1 ug/L, but 0.13 ug/L in Up-2: 26.1% apart (limit 20%).

Not checked
  Up has no ion balance, which needs ions of both signs.
  Up-2 has no ion balance, which needs ions of both signs.
  Batch B1 has no blank for Cd, Zn, Cu.

0 of 9 controls failed, leaving 0 of 6 results in doubt.
