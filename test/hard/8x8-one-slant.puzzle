rows: 6 4 4 4 4 5 4 4
columns: 5 4 5 4 4 3 5 5
diagonal r1c1 to r8c8: 3
diagonal r1c2 to r7c8: 3
diagonal r2c1 to r8c7: 5
diagonal r1c3 to r6c8: 4
diagonal r3c1 to r8c6: 2
diagonal r1c4 to r5c8: 3
diagonal r4c1 to r8c5: 3
diagonal r1c5 to r4c8: 2
diagonal r5c1 to r8c4: 2
