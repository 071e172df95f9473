Not checked
  Up has no ion balance, which needs ions of both signs.
  Weir has no ion balance, which needs ions of both signs.

0 of 4 controls failed, leaving 0 of 3 results in doubt.
