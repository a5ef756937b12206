A matching pattern, with loop 1 in brackets

     c1 c2 c3
  r1 [#][.] .   1
  r2 [.] . [#]  1
  r3  . [#][.]  1
      1  1  1

Loops, any one of which can be exchanged without changing a count

  1. empty r1c1, fill r1c2, empty r3c2, fill r3c3, empty r2c3, fill r2c1

What's certain

     c1 c2 c3
  r1  ?  ?  .   1
  r2  ?  .  ?   1
  r3  .  ?  ?   1
      1  1  1

0 certainly filled (#), 3 certainly empty (.), 6 undecided (?)

No down-right diagonal would help, though one that runs the other way would.
Look at r1c1 instead, which loop 1 changes.
