No pattern matches

     c1 c2 c3
  r1  ?  ? [#]  1
  r2  ?  ? [?]  1
  r3  ?  ? [#]  1
      1  1  1

The count of column 3 is 1, but it already has 2 known to be filled.
