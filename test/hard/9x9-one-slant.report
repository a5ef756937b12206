Measured diagonals

  r1c1 to r9c9: 3
  r1c2 to r8c9: 5
  r2c1 to r9c8: 5
  r1c3 to r7c9: 5
  r3c1 to r9c7: 3
  r1c4 to r6c9: 4
  r4c1 to r9c6: 4
  r1c5 to r5c9: 1
  r5c1 to r9c5: 3
  r1c6 to r4c9: 2
  r6c1 to r9c4: 2

A matching pattern, with loop 1 in brackets

     c1 c2 c3 c4 c5 c6 c7 c8 c9
  r1 [#] #  #  #  . [.] .  .  #   5
  r2  #  #  #  #  .  .  .  .  .   4
  r3  #  .  .  .  .  .  .  #  .   2
  r4 [.] .  .  .  #  #  #  # [#]  5
  r5  #  #  .  #  .  .  #  #  .   5
  r6  .  .  .  .  #  .  #  #  #   4
  r7  #  #  .  #  #  #  #  .  .   6
  r8  #  #  #  #  #  .  #  .  #   7
  r9  .  #  #  .  # [#] #  . [.]  5
      6  6  4  5  5  3  6  4  4

Loops, any one of which can be exchanged without changing a count

  1. empty r1c1, fill r1c6, empty r9c6, fill r9c9, empty r4c9, fill r4c1
  2. empty r1c2, fill r1c5, empty r7c5, fill r7c8, empty r4c8, fill r4c2
  3. empty r1c3, fill r1c6, empty r7c6, fill r7c9, empty r4c9, fill r4c3
  4. empty r1c4, fill r1c6, empty r9c6, fill r9c8, empty r3c8, fill r3c4
     together with empty r2c3, fill r2c5, empty r6c5, fill r6c3
  5. empty r2c1, fill r2c6, empty r9c6, fill r9c8, empty r4c8, fill r4c1
  Further loops pass through 43 more cells. Raise --loops to list them.

What's certain

     c1 c2 c3 c4 c5 c6 c7 c8 c9
  r1  ?  ?  ?  ?  ?  ?  .  .  #   5
  r2  ?  ?  ?  ?  ?  ?  ?  .  .   4
  r3  ?  ?  ?  ?  ?  ?  ?  ?  .   2
  r4  ?  ?  ?  ?  ?  ?  ?  ?  ?   5
  r5  ?  ?  ?  ?  ?  ?  ?  ?  ?   5
  r6  ?  ?  ?  ?  ?  ?  ?  ?  ?   4
  r7  #  ?  ?  ?  ?  ?  ?  ?  ?   6
  r8  #  #  ?  ?  ?  ?  ?  ?  ?   7
  r9  .  #  #  ?  ?  ?  ?  ?  ?   5
      6  6  4  5  5  3  6  4  4

6 certainly filled (#), 6 certainly empty (.), 69 undecided (?)

Next, count the filled cells on the diagonal from r1c6 to r6c1

The pattern above has 1 there:

     c1 c2 c3 c4 c5 c6 c7 c8 c9
  r1  #  #  #  #  . [.] .  .  #   5
  r2  #  #  #  # [.] .  .  .  .   4
  r3  #  .  . [.] .  .  .  #  .   2
  r4  .  . [.] .  #  #  #  #  #   5
  r5  # [#] .  #  .  .  #  #  .   5
  r6 [.] .  .  .  #  .  #  #  #   4
  r7  #  #  .  #  #  #  #  .  .   6
  r8  #  #  #  #  #  .  #  .  #   7
  r9  .  #  #  .  #  #  #  .  .   5
      6  6  4  5  5  3  6  4  4

This one also matches, and has 0:

     c1 c2 c3 c4 c5 c6 c7 c8 c9
  r1  #  #  .  #  # [.] .  .  #   5
  r2  #  .  #  # [.] .  #  .  .   4
  r3  .  #  . [.] #  .  .  .  .   2
  r4  #  # [.] .  .  #  #  .  #   5
  r5  # [.] .  #  .  #  #  #  .   5
  r6 [.] .  #  .  .  .  #  #  #   4
  r7  #  #  .  #  #  .  #  #  .   6
  r8  #  #  #  #  #  #  #  .  .   7
  r9  .  #  #  .  #  .  .  #  #   5
      6  6  4  5  5  3  6  4  4
