Measured diagonals

  r1c1 to r8c8: 3
  r1c2 to r7c8: 3
  r2c1 to r8c7: 5
  r1c3 to r6c8: 4
  r3c1 to r8c6: 2
  r1c4 to r5c8: 3
  r4c1 to r8c5: 3
  r1c5 to r4c8: 2
  r5c1 to r8c4: 2

A matching pattern, with loop 1 in brackets

     c1 c2 c3 c4 c5 c6 c7 c8
  r1 [#] #  #  # [.] .  #  #   6
  r2  #  #  #  .  .  .  .  #   4
  r3  #  .  .  .  #  .  #  #   4
  r4 [.] .  #  .  .  #  # [#]  4
  r5  #  .  .  #  .  .  #  #   4
  r6  #  .  #  .  #  #  #  .   5
  r7  .  #  .  #  #  #  .  .   4
  r8  .  #  #  # [#] .  . [.]  4
      5  4  5  4  4  3  5  5

Loops, any one of which can be exchanged without changing a count

  1. empty r1c1, fill r1c5, empty r8c5, fill r8c8, empty r4c8, fill r4c1
  2. empty r1c2, fill r1c6, empty r7c6, fill r7c8, empty r3c8, fill r3c2
  3. empty r1c3, fill r1c6, empty r6c6, fill r6c8, empty r3c8, fill r3c3
  4. empty r1c4, fill r1c5, empty r7c5, fill r7c7, empty r3c7, fill r3c6,
     empty r6c6, fill r6c4
  5. empty r2c1, fill r2c5, empty r8c5, fill r8c7, empty r4c7, fill r4c1
  Further loops pass through 31 more cells. Raise --loops to list them.

What's certain

     c1 c2 c3 c4 c5 c6 c7 c8
  r1  ?  ?  ?  ?  ?  ?  #  #   6
  r2  ?  ?  ?  ?  ?  ?  ?  #   4
  r3  ?  ?  ?  ?  ?  ?  ?  ?   4
  r4  ?  ?  ?  ?  ?  ?  ?  ?   4
  r5  ?  ?  ?  ?  ?  ?  ?  ?   4
  r6  #  ?  ?  ?  ?  ?  ?  ?   5
  r7  ?  #  ?  ?  ?  ?  ?  ?   4
  r8  .  ?  #  ?  ?  ?  ?  ?   4
      5  4  5  4  4  3  5  5

6 certainly filled (#), 1 certainly empty (.), 57 undecided (?)

Next, count the filled cells on the diagonal from r1c7 to r7c1

The pattern above has 2 there:

     c1 c2 c3 c4 c5 c6 c7 c8
  r1  #  #  #  #  .  . [#] #   6
  r2  #  #  #  .  . [.] .  #   4
  r3  #  .  .  . [#] .  #  #   4
  r4  .  .  # [.] .  #  #  #   4
  r5  #  . [.] #  .  .  #  #   4
  r6  # [.] #  .  #  #  #  .   5
  r7 [.] #  .  #  #  #  .  .   4
  r8  .  #  #  #  #  .  .  .   4
      5  4  5  4  4  3  5  5

This one also matches, and has 1:

     c1 c2 c3 c4 c5 c6 c7 c8
  r1  .  #  #  #  #  . [#] #   6
  r2  #  .  .  #  # [.] .  #   4
  r3  #  .  #  . [.] .  #  #   4
  r4  #  .  # [.] .  #  #  .   4
  r5  #  # [.] #  .  #  .  .   4
  r6  # [.] #  .  #  #  .  #   5
  r7 [.] #  .  .  #  .  #  #   4
  r8  .  #  #  #  .  .  #  .   4
      5  4  5  4  4  3  5  5
