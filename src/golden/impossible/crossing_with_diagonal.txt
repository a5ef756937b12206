Measured diagonals

  r1c2 to r2c1: 1

No pattern matches

     c1 c2
  r1 [?] .   1
  r2  #  ?   1
      1  1

The conflict is in the brackets, where row 1 and column 1 cross.
  At least 1 must be filled there for row 1: 1 in all, with room for 0 elsewhere.
  At most 0 can be filled there for column 1: 1 in all, with 1 known elsewhere.
