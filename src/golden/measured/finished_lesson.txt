Measured diagonals

  r1c1 to r5c5: 1
  r1c5 to r5c1: 2
  r1c2 to r4c5: 2
  r1c4 to r4c1: 3
  r2c1 to r5c4: 3
  r2c5 to r5c2: 1

The only matching pattern

     c1 c2 c3 c4 c5
  r1  .  #  #  #  .   3
  r2  #  .  .  #  .   2
  r3  .  #  #  .  #   3
  r4  #  .  .  .  #   2
  r5  .  #  .  #  .   2
      2  3  2  3  2

Every cell is certain, so there's nothing left to measure.
