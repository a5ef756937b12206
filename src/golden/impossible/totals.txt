No pattern matches

     c1 c2 c3
  r1 [?][?][?]  1
  r2 [?][?][?]  2
      2  1  1

The same cells are counted as 4 by columns 1-3, but as 3 by rows 1-2.
