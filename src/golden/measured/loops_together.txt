Measured diagonals

  r1c1 to r4c4: 2

A matching pattern, with loop 1 in brackets

     c1 c2 c3 c4
  r1 [#][.] .  .   1
  r2 [.][#] .  .   1
  r3  .  . [.][#]  1
  r4  .  . [#][.]  1
      1  1  1  1

Loops, any one of which can be exchanged without changing a count

  1. empty r1c1, fill r1c2, empty r2c2, fill r2c1
     together with empty r3c4, fill r3c3, empty r4c3, fill r4c4

What's certain

     c1 c2 c3 c4
  r1  ?  ?  .  .   1
  r2  ?  ?  .  .   1
  r3  .  .  ?  ?   1
  r4  .  .  ?  ?   1
      1  1  1  1

0 certainly filled (#), 8 certainly empty (.), 8 undecided (?)

Next, count the filled cells on the diagonal from r1c2 to r2c1

The pattern above has 0 there:

     c1 c2 c3 c4
  r1  # [.] .  .   1
  r2 [.] #  .  .   1
  r3  .  .  .  #   1
  r4  .  .  #  .   1
      1  1  1  1

This one also matches, and has 2:

     c1 c2 c3 c4
  r1  . [#] .  .   1
  r2 [#] .  .  .   1
  r3  .  .  #  .   1
  r4  .  .  .  #   1
      1  1  1  1
