Measured diagonals

  r1c1 to r10c10: 3
  r1c2 to r9c10: 4
  r2c1 to r10c9: 5
  r1c3 to r8c10: 4
  r3c1 to r10c8: 3
  r1c4 to r7c10: 5
  r4c1 to r10c7: 4
  r1c5 to r6c10: 1
  r5c1 to r10c6: 5
  r1c6 to r5c10: 2
  r6c1 to r10c5: 1

A matching pattern, with loop 1 in brackets

       c1  c2  c3  c4  c5  c6  c7  c8  c9 c10
   r1  [#]  #   #   #   #   #   .   .  [.]  #   7
   r2   .  [.]  .   .   .   .   .   .  [#]  #   2
   r3   .   #   .   .   #   #   .   #   #   #   6
   r4   .   .   #   .   #   .   #   .   .   .   3
   r5   .   .   #   #   #   .   .   #   .   .   4
   r6   .   #   #   .   .   .   .   #   #   .   4
   r7   #   .   #   .   .   .   .   #   .   .   3
   r8  [.] [#]  .   #   #   #   .   #   #   #   7
   r9   .   .   #   #   #   #   .   #   .   .   5
  r10   .   .   .   #   .   #   #   #   #   .   5
        2   4   6   5   6   5   2   7   5   4

Loops, any one of which can be exchanged without changing a count

  1. empty r1c1, fill r1c9, empty r2c9, fill r2c2, empty r8c2, fill r8c1
  2. empty r1c2, fill r1c9, empty r2c9, fill r2c3, empty r9c3, fill r9c2
  3. empty r1c3, fill r1c9, empty r2c9, fill r2c4, empty r10c4, fill r10c3
  4. empty r1c4, fill r1c8, empty r7c8, fill r7c10, empty r3c10, fill r3c4
  5. empty r1c5, fill r1c9, empty r6c9, fill r6c10, empty r2c10, fill r2c5
  Further loops pass through 75 more cells. Raise --loops to list them.

What's certain

       c1  c2  c3  c4  c5  c6  c7  c8  c9 c10
   r1   ?   ?   ?   ?   ?   ?   ?   ?   ?   ?   7
   r2   ?   ?   ?   ?   ?   ?   ?   ?   ?   ?   2
   r3   ?   ?   ?   ?   ?   ?   ?   ?   ?   ?   6
   r4   ?   ?   ?   ?   ?   ?   ?   ?   ?   ?   3
   r5   ?   ?   ?   ?   ?   ?   ?   ?   ?   ?   4
   r6   ?   ?   ?   ?   ?   ?   ?   ?   ?   ?   4
   r7   ?   ?   ?   ?   ?   ?   ?   ?   ?   ?   3
   r8   ?   ?   ?   ?   ?   ?   ?   ?   ?   ?   7
   r9   ?   ?   ?   ?   ?   ?   ?   ?   ?   ?   5
  r10   ?   ?   ?   ?   ?   ?   ?   ?   ?   ?   5
        2   4   6   5   6   5   2   7   5   4

0 certainly filled (#), 0 certainly empty (.), 100 undecided (?)

Next, count the filled cells on the diagonal from r1c10 to r10c1

The pattern above has 4 there:

       c1  c2  c3  c4  c5  c6  c7  c8  c9 c10
   r1   #   #   #   #   #   #   .   .   .  [#]  7
   r2   .   .   .   .   .   .   .   .  [#]  #   2
   r3   .   #   .   .   #   #   .  [#]  #   #   6
   r4   .   .   #   .   #   .  [#]  .   .   .   3
   r5   .   .   #   #   #  [.]  .   #   .   .   4
   r6   .   #   #   .  [.]  .   .   #   #   .   4
   r7   #   .   #  [.]  .   .   .   #   .   .   3
   r8   .   #  [.]  #   #   #   .   #   #   #   7
   r9   .  [.]  #   #   #   #   .   #   .   .   5
  r10  [.]  .   .   #   .   #   #   #   #   .   5
        2   4   6   5   6   5   2   7   5   4

This one also matches, and has 3:

       c1  c2  c3  c4  c5  c6  c7  c8  c9 c10
   r1   .   #   #   #   .   #   .   #   #  [#]  7
   r2   .   .   .   .   #   .   .   .  [.]  #   2
   r3   .   #   .   #   #   #   .  [#]  .   #   6
   r4   .   .   #   .   #   .  [.]  #   .   .   3
   r5   #   #   #   .   .  [.]  .   #   .   .   4
   r6   .   .   #   .  [#]  .   .   #   #   .   4
   r7   .   .   #  [.]  .   .   #   .   #   .   3
   r8   #   #  [.]  #   #   #   #   .   #   .   7
   r9   .  [.]  .   #   #   #   .   #   #   .   5
  r10  [.]  .   #   #   .   #   .   #   .   #   5
        2   4   6   5   6   5   2   7   5   4
