No pattern matches

     c1 c2 c3 c4 c5
  r1  ?  ?  ?  ?  ?   4
  r2  ?  ?  ?  ?  ?   4
  r3 [?][?] ?  ?  ?   1
  r4  ?  ?  ?  ?  ?   4
  r5 [?][?] ?  ?  ?   1
      5  4  3  1  1

The conflict is in the brackets, where columns 1-2 and rows 3, 5 cross.
  At least 3 must be filled there for columns 1-2: 9 in all, with room for 6 elsewhere.
  At most 2 can be filled there for rows 3, 5: 2 in all, with 0 known elsewhere.
