rows: 2 4 3 3 4 3 5 5
columns: 3 4 3 3 4 5 3 4
diagonal r1c1 to r8c8: 3
diagonal r1c2 to r7c8: 2
diagonal r2c1 to r8c7: 3
diagonal r1c3 to r6c8: 3
diagonal r3c1 to r8c6: 4
diagonal r1c4 to r5c8: 2
diagonal r4c1 to r8c5: 2
diagonal r1c5 to r4c8: 1
diagonal r5c1 to r8c4: 2
