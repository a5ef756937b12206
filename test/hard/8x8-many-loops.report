Measured diagonals

  r1c8 to r8c1: 3
  r1c7 to r7c1: 3
  r2c8 to r8c2: 3
  r1c6 to r6c1: 3
  r3c8 to r8c3: 4
  r1c5 to r5c1: 1
  r4c8 to r8c4: 3
  r1c4 to r4c1: 2

A matching pattern, with loop 1 in brackets

     c1 c2 c3 c4 c5 c6 c7 c8
  r1 [#] # [.] .  .  .  .  .   2
  r2  .  .  #  .  #  .  #  .   3
  r3 [.] .  #  #  #  . [#] #   5
  r4  #  .  .  #  .  . [.][#]  3
  r5  .  .  #  # [.] #  # [#]  5
  r6  #  .  .  #  # [.][#] #   5
  r7  .  .  .  .  . [#] # [.]  2
  r8  #  # [#] # [#] # [.][.]  6
      4  2  4  5  4  3  5  4

Loops, any one of which can be exchanged without changing a count

  1. empty r1c1, fill r1c3, empty r8c3, fill r8c7, empty r3c7, fill r3c1
     together with empty r4c8, fill r4c7, empty r6c7, fill r6c6, empty r7c6, fill r7c8
     together with empty r5c8, fill r5c5, empty r8c5, fill r8c8
  2. empty r1c2, fill r1c7, empty r2c7, fill r2c1, empty r6c1, fill r6c3,
     empty r5c3, fill r5c2
  3. empty r1c2, fill r1c4, empty r5c4, fill r5c2
     together with empty r2c5, fill r2c1, empty r4c1, fill r4c5
  4. empty r1c2, fill r1c5, empty r2c5, fill r2c1, empty r4c1, fill r4c3,
     empty r3c3, fill r3c2
  5. empty r1c2, fill r1c6, empty r5c6, fill r5c5, empty r2c5, fill r2c1,
     empty r4c1, fill r4c7, empty r3c7, fill r3c2
  6. empty r1c2, fill r1c8, empty r3c8, fill r3c2
     together with empty r2c7, fill r2c1, empty r4c1, fill r4c7
  7. empty r2c5, fill r2c2, empty r8c2, fill r8c8, empty r5c8, fill r5c5
     together with empty r1c1, fill r1c5, empty r8c5, fill r8c7, empty r6c7, fill r6c6,
     empty r7c6, fill r7c8, empty r4c8, fill r4c3, empty r3c3, fill r3c1
  8. empty r2c3, fill r2c1, empty r6c1, fill r6c3
     together with empty r1c2, fill r1c4, empty r5c4, fill r5c2
  9. empty r2c5, fill r2c4, empty r4c4, fill r4c5
     together with empty r1c2, fill r1c7, empty r2c7, fill r2c1, empty r4c1, fill r4c3,
     empty r3c3, fill r3c2
  10. empty r2c5, fill r2c6, empty r5c6, fill r5c2, empty r1c2, fill r1c4,
      empty r4c4, fill r4c5
      together with empty r2c7, fill r2c1, empty r4c1, fill r4c7
  11. empty r2c3, fill r2c8, empty r3c8, fill r3c2, empty r1c2, fill r1c4,
      empty r6c4, fill r6c3
      together with empty r2c7, fill r2c1, empty r4c1, fill r4c7
  12. empty r3c4, fill r3c2, empty r1c2, fill r1c4
      together with empty r2c3, fill r2c1, empty r4c1, fill r4c3
  13. empty r3c5, fill r3c2, empty r1c2, fill r1c7, empty r2c7, fill r2c1,
      empty r4c1, fill r4c5
  14. empty r3c4, fill r3c6, empty r5c6, fill r5c2, empty r1c2, fill r1c4
      together with empty r2c7, fill r2c1, empty r4c1, fill r4c7
  15. empty r4c8, fill r4c2, empty r8c2, fill r8c8
      together with empty r1c1, fill r1c3, empty r3c3, fill r3c1
      together with empty r5c8, fill r5c5, empty r8c5, fill r8c7, empty r6c7, fill r6c6,
      empty r7c6, fill r7c8
  16. empty r4c8, fill r4c6, empty r7c6, fill r7c8
      together with empty r1c1, fill r1c4, empty r3c4, fill r3c1
      together with empty r1c2, fill r1c3, empty r2c3, fill r2c2
      together with empty r5c8, fill r5c2, empty r8c2, fill r8c8
      together with empty r7c7, fill r7c5, empty r8c5, fill r8c7
  17. empty r5c6, fill r5c1, empty r6c1, fill r6c3, empty r3c3, fill r3c2,
      empty r1c2, fill r1c6
      together with empty r2c7, fill r2c1, empty r4c1, fill r4c7
  18. empty r5c7, fill r5c5, empty r2c5, fill r2c1, empty r4c1, fill r4c7
      together with empty r1c2, fill r1c4, empty r6c4, fill r6c6, empty r5c6, fill r5c2
  19. empty r6c1, fill r6c2, empty r1c2, fill r1c4, empty r4c4, fill r4c3,
      empty r2c3, fill r2c1
  20. empty r6c5, fill r6c2, empty r1c2, fill r1c4, empty r4c4, fill r4c5
      together with empty r2c7, fill r2c1, empty r4c1, fill r4c7
  21. empty r6c8, fill r6c6, empty r7c6, fill r7c8
      together with empty r1c1, fill r1c4, empty r8c4, fill r8c7, empty r3c7, fill r3c1
      together with empty r1c2, fill r1c3, empty r2c3, fill r2c2
      together with empty r5c8, fill r5c5, empty r8c5, fill r8c8
  22. empty r7c7, fill r7c1, empty r8c1, fill r8c7
      together with empty r1c1, fill r1c4, empty r4c4, fill r4c5, empty r8c5, fill r8c8,
      empty r3c8, fill r3c1
      together with empty r1c2, fill r1c3, empty r2c3, fill r2c2
      together with empty r4c8, fill r4c7, empty r6c7, fill r6c6, empty r7c6, fill r7c8
  23. empty r7c7, fill r7c2, empty r8c2, fill r8c7
      together with empty r1c1, fill r1c3, empty r3c3, fill r3c1
      together with empty r1c2, fill r1c5, empty r8c5, fill r8c8, empty r4c8, fill r4c7,
      empty r2c7, fill r2c2
      together with empty r5c8, fill r5c5, empty r6c5, fill r6c6, empty r7c6, fill r7c8
  24. empty r7c7, fill r7c3, empty r8c3, fill r8c7
      together with empty r1c1, fill r1c3, empty r3c3, fill r3c1
      together with empty r1c2, fill r1c5, empty r2c5, fill r2c2
      together with empty r4c8, fill r4c7, empty r6c7, fill r6c6, empty r7c6, fill r7c8
      together with empty r5c8, fill r5c2, empty r8c2, fill r8c8
  25. empty r7c6, fill r7c4, empty r3c4, fill r3c1, empty r1c1, fill r1c6
      together with empty r1c2, fill r1c3, empty r2c3, fill r2c2
      together with empty r3c8, fill r3c2, empty r8c2, fill r8c8
      together with empty r5c8, fill r5c5, empty r8c5, fill r8c7, empty r7c7, fill r7c8
  26. empty r8c6, fill r8c7, empty r2c7, fill r2c2, empty r1c2, fill r1c6
      together with empty r1c1, fill r1c3, empty r3c3, fill r3c1
      together with empty r4c8, fill r4c5, empty r8c5, fill r8c8
      together with empty r5c8, fill r5c1, empty r6c1, fill r6c6, empty r7c6, fill r7c8

What's certain

     c1 c2 c3 c4 c5 c6 c7 c8
  r1  ?  ?  ?  ?  ?  ?  ?  ?   2
  r2  ?  ?  ?  ?  ?  ?  ?  ?   3
  r3  ?  ?  ?  ?  ?  ?  ?  ?   5
  r4  ?  ?  ?  ?  ?  ?  ?  ?   3
  r5  ?  ?  ?  ?  ?  ?  ?  ?   5
  r6  ?  ?  ?  ?  ?  ?  ?  ?   5
  r7  ?  ?  ?  ?  ?  ?  ?  ?   2
  r8  ?  ?  ?  ?  ?  ?  ?  ?   6
      4  2  4  5  4  3  5  4

0 certainly filled (#), 0 certainly empty (.), 64 undecided (?)

Next, count the filled cells on the diagonal from r5c8 to r8c5

The pattern above has 4 there:

     c1 c2 c3 c4 c5 c6 c7 c8
  r1  #  #  .  .  .  .  .  .   2
  r2  .  .  #  .  #  .  #  .   3
  r3  .  .  #  #  #  .  #  #   5
  r4  #  .  .  #  .  .  .  #   3
  r5  .  .  #  #  .  #  # [#]  5
  r6  #  .  .  #  #  . [#] #   5
  r7  .  .  .  .  . [#] #  .   2
  r8  #  #  #  # [#] #  .  .   6
      4  2  4  5  4  3  5  4

This one also matches, and has 1:

     c1 c2 c3 c4 c5 c6 c7 c8
  r1  .  .  #  .  .  .  .  #   2
  r2  .  #  #  .  .  .  #  .   3
  r3  #  .  #  #  #  .  #  .   5
  r4  #  .  .  #  .  .  #  .   3
  r5  .  #  .  #  #  #  # [.]  5
  r6  #  .  .  #  #  # [.] #   5
  r7  #  .  .  .  . [.] .  #   2
  r8  .  .  #  # [#] #  #  #   6
      4  2  4  5  4  3  5  4
