Measured diagonals

  r1c1 to r8c8: 3
  r1c2 to r7c8: 2
  r2c1 to r8c7: 3
  r1c3 to r6c8: 3
  r3c1 to r8c6: 4
  r1c4 to r5c8: 2
  r4c1 to r8c5: 2
  r1c5 to r4c8: 1
  r5c1 to r8c4: 2

A matching pattern, with loop 1 in brackets

     c1 c2 c3 c4 c5 c6 c7 c8
  r1  .  .  .  .  .  .  #  #   2
  r2 [#] #  # [.] .  .  .  #   4
  r3  #  #  .  .  #  .  .  .   3
  r4  .  .  .  .  .  #  #  #   3
  r5 [.] .  .  .  #  # [#] #   4
  r6  #  .  .  #  .  #  .  .   3
  r7  .  #  #  #  #  #  .  .   5
  r8  .  #  # [#] #  # [.] .   5
      3  4  3  3  4  5  3  4

Loops, any one of which can be exchanged without changing a count

  1. empty r2c1, fill r2c4, empty r8c4, fill r8c7, empty r5c7, fill r5c1
  2. empty r2c2, fill r2c4, empty r7c4, fill r7c7, empty r5c7, fill r5c2
  3. empty r2c3, fill r2c4, empty r6c4, fill r6c7, empty r5c7, fill r5c3
  4. empty r2c2, fill r2c5, empty r7c5, fill r7c7, empty r4c7, fill r4c2
  5. empty r2c3, fill r2c6, empty r7c6, fill r7c8, empty r4c8, fill r4c3
  Further loops pass through 26 more cells. Raise --loops to list them.

What's certain

     c1 c2 c3 c4 c5 c6 c7 c8
  r1  .  .  .  .  .  .  #  #   2
  r2  ?  ?  ?  ?  ?  ?  .  #   4
  r3  ?  ?  ?  ?  ?  ?  ?  .   3
  r4  ?  ?  ?  ?  ?  ?  ?  ?   3
  r5  ?  ?  ?  ?  ?  ?  ?  ?   4
  r6  #  ?  ?  ?  ?  ?  ?  ?   3
  r7  ?  #  ?  ?  ?  ?  ?  ?   5
  r8  .  ?  #  ?  ?  ?  ?  ?   5
      3  4  3  3  4  5  3  4

6 certainly filled (#), 9 certainly empty (.), 49 undecided (?)

No down-right diagonal would help, though one that runs the other way would.
Look at r2c1 instead, which loop 1 changes.
