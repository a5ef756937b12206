Measured diagonals

  r1c1 to r3c3: 2

No pattern matches

     c1 c2 c3
  r1 [?] ?  ?   1
  r2  ? [?] ?   1
  r3  ?  ? [?]  1
      1  1  1

The count of diagonal r1c1 to r3c3 is 2, but the rows, columns, known cells and earlier diagonals allow only 0, 1 or 3.
