Measured diagonals

  r1c3 to r3c5: 2

A matching pattern, with loop 1 in brackets

     c1 c2 c3 c4 c5
  r1  # [#][.] #  .   3
  r2 [.] .  . [#] .   1
  r3  # [.][#] #  #   4
  r4 [#] .  . [.] .   1
      3  1  1  3  1

Loops, any one of which can be exchanged without changing a count

  1. empty r1c2, fill r1c3, empty r3c3, fill r3c2
     together with empty r2c4, fill r2c1, empty r4c1, fill r4c4

What's certain

     c1 c2 c3 c4 c5
  r1  #  ?  ?  #  .   3
  r2  ?  .  .  ?  .   1
  r3  #  ?  ?  #  #   4
  r4  ?  .  .  ?  .   1
      3  1  1  3  1

5 certainly filled (#), 7 certainly empty (.), 8 undecided (?)

Next, count the filled cells on the diagonal from r1c5 to r4c2

The pattern above has 2 there:

     c1 c2 c3 c4 c5
  r1  #  #  .  # [.]  3
  r2  .  .  . [#] .   1
  r3  #  . [#] #  #   4
  r4  # [.] .  .  .   1
      3  1  1  3  1

This one also matches, and has 0:

     c1 c2 c3 c4 c5
  r1  #  .  #  # [.]  3
  r2  #  .  . [.] .   1
  r3  #  # [.] #  #   4
  r4  . [.] .  #  .   1
      3  1  1  3  1
