The only matching pattern

     c1 c2
  r1  #  #   2
  r2  #  .   1
      2  1

Every cell is certain, so there's nothing left to measure.
