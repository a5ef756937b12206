No pattern matches

     c1 c2 c3
  r1  ?  ?  ?   1
  r2 [?][.][?]  3
      2  1  1

The count of row 2 is 3, but it has room for only 2.
