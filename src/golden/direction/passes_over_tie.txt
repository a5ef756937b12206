A matching pattern, with loop 1 in brackets

     c1 c2 c3
  r1  #  #  #   3
  r2 [#][.] .   1
  r3 [.][#] .   1
      2  2  1

Loops, any one of which can be exchanged without changing a count

  1. empty r2c1, fill r2c2, empty r3c2, fill r3c1

What's certain

     c1 c2 c3
  r1  #  #  #   3
  r2  ?  ?  .   1
  r3  ?  ?  .   1
      2  2  1

3 certainly filled (#), 2 certainly empty (.), 4 undecided (?)

Next, count the filled cells on the diagonal from r1c3 to r3c1

The pattern above has 1 there:

     c1 c2 c3
  r1  #  # [#]  3
  r2  # [.] .   1
  r3 [.] #  .   1
      2  2  1

This one also matches, and has 3:

     c1 c2 c3
  r1  #  # [#]  3
  r2  . [#] .   1
  r3 [#] .  .   1
      2  2  1
