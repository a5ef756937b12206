Measured diagonals

  r2c1 to r3c2: 0

The only matching pattern

     c1 c2 c3
  r1  #  #  #   3
  r2  .  #  .   1
  r3  #  .  .   1
      2  2  1

Every cell is certain, so there's nothing left to measure.
