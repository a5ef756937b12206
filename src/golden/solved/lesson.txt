The only matching pattern

     c1 c2 c3
  r1  #  .  #   2
  r2  .  .  #   1
  r3  .  #  .   1
      1  1  2

Every cell is certain, so there's nothing left to measure.
