rows: 6 5 4 3 3 4 3 6
columns: 3 2 4 4 5 5 5 6
diagonal r1c1 to r8c8: 5
diagonal r1c2 to r7c8: 4
diagonal r2c1 to r8c7: 2
diagonal r1c3 to r6c8: 2
diagonal r3c1 to r8c6: 4
diagonal r1c4 to r5c8: 3
diagonal r4c1 to r8c5: 2
