rows: 7 2 6 3 4 4 3 7 5 5
columns: 2 4 6 5 6 5 2 7 5 4
diagonal r1c1 to r10c10: 3
diagonal r1c2 to r9c10: 4
diagonal r2c1 to r10c9: 5
diagonal r1c3 to r8c10: 4
diagonal r3c1 to r10c8: 3
diagonal r1c4 to r7c10: 5
diagonal r4c1 to r10c7: 4
diagonal r1c5 to r6c10: 1
diagonal r5c1 to r10c6: 5
diagonal r1c6 to r5c10: 2
diagonal r6c1 to r10c5: 1
