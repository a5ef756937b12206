A matching pattern, with loop 1 in brackets

     c1 c2 c3
  r1 [#] . [.]  1
  r2 [.] . [#]  1
      1  0  1

Loops, any one of which can be exchanged without changing a count

  1. empty r1c1, fill r1c3, empty r2c3, fill r2c1

What's certain

     c1 c2 c3
  r1  ?  .  ?   1
  r2  ?  .  ?   1
      1  0  1

0 certainly filled (#), 2 certainly empty (.), 4 undecided (?)

Next, count the filled cells on the corner diagonal, which is just r1c1

The pattern above has 1 there:

     c1 c2 c3
  r1 [#] .  .   1
  r2  .  .  #   1
      1  0  1

This one also matches, and has 0:

     c1 c2 c3
  r1 [.] .  #   1
  r2  #  .  .   1
      1  0  1
