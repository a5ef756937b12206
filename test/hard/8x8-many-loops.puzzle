rows: 2 3 5 3 5 5 2 6
columns: 4 2 4 5 4 3 5 4
diagonal r1c8 to r8c1: 3
diagonal r1c7 to r7c1: 3
diagonal r2c8 to r8c2: 3
diagonal r1c6 to r6c1: 3
diagonal r3c8 to r8c3: 4
diagonal r1c5 to r5c1: 1
diagonal r4c8 to r8c4: 3
diagonal r1c4 to r4c1: 2
