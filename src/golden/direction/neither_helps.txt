Measured diagonals

  r1c2 to r2c1: 1

A matching pattern, with loop 1 in brackets

     c1 c2 c3 c4
  r1  . [#][.] .   1
  r2 [.] .  . [#]  1
  r3 [#] .  . [.]  1
  r4  . [.][#] .   1
      1  1  1  1

Loops, any one of which can be exchanged without changing a count

  1. empty r1c2, fill r1c3, empty r4c3, fill r4c2
     together with empty r2c4, fill r2c1, empty r3c1, fill r3c4

What's certain

     c1 c2 c3 c4
  r1  .  ?  ?  .   1
  r2  ?  .  .  ?   1
  r3  ?  .  .  ?   1
  r4  .  ?  ?  .   1
      1  1  1  1

0 certainly filled (#), 8 certainly empty (.), 8 undecided (?)

No diagonal count would help, since all the matching patterns agree on every one.
Look at r1c2 instead, which loop 1 changes.
