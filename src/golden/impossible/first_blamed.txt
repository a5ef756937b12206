Measured diagonals

  r1c1 to r3c3: 3
  r1c3: 1
  r1c3 to r3c1: 9

No pattern matches

     c1 c2 c3
  r1  ?  ? [?]  1
  r2  ?  ?  ?   1
  r3  ?  ?  ?   1
      1  1  1

The count of diagonal r1c3 is 1, but the rows, columns, known cells and earlier diagonals allow only 0.
