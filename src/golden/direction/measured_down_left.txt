Measured diagonals

  r1c4 to r4c1: 3

A matching pattern, with loop 1 in brackets

     c1 c2 c3 c4
  r1  .  . [#][.]  1
  r2  #  #  #  #   4
  r3  . [#][.] .   1
  r4  # [.] . [#]  2
      2  2  2  2

Loops, any one of which can be exchanged without changing a count

  1. empty r1c3, fill r1c4, empty r4c4, fill r4c2, empty r3c2, fill r3c3

What's certain

     c1 c2 c3 c4
  r1  .  .  ?  ?   1
  r2  #  #  #  #   4
  r3  .  ?  ?  .   1
  r4  #  ?  .  ?   2
      2  2  2  2

5 certainly filled (#), 5 certainly empty (.), 6 undecided (?)

Next, count the filled cells on the diagonal from r1c3 to r2c4

The pattern above has 2 there:

     c1 c2 c3 c4
  r1  .  . [#] .   1
  r2  #  #  # [#]  4
  r3  .  #  .  .   1
  r4  #  .  .  #   2
      2  2  2  2

This one also matches, and has 1:

     c1 c2 c3 c4
  r1  .  . [.] #   1
  r2  #  #  # [#]  4
  r3  .  .  #  .   1
  r4  #  #  .  .   2
      2  2  2  2
