Measured diagonals

  r1c1 to r3c3: 0

A matching pattern, with loop 1 in brackets

     c1 c2 c3
  r1  . [#][.]  1
  r2 [.] . [#]  1
  r3 [#][.] .   1
      1  1  1

Loops, any one of which can be exchanged without changing a count

  1. empty r1c2, fill r1c3, empty r2c3, fill r2c1, empty r3c1, fill r3c2

What's certain

     c1 c2 c3
  r1  .  ?  ?   1
  r2  ?  .  ?   1
  r3  ?  ?  .   1
      1  1  1

0 certainly filled (#), 3 certainly empty (.), 6 undecided (?)

Next, count the filled cells on the diagonal from r1c2 to r2c3

The pattern above has 2 there:

     c1 c2 c3
  r1  . [#] .   1
  r2  .  . [#]  1
  r3  #  .  .   1
      1  1  1

This one also matches, and has 0:

     c1 c2 c3
  r1  . [.] #   1
  r2  #  . [.]  1
  r3  .  #  .   1
      1  1  1
