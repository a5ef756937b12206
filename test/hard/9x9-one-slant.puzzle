rows: 5 4 2 5 5 4 6 7 5
columns: 6 6 4 5 5 3 6 4 4
diagonal r1c1 to r9c9: 3
diagonal r1c2 to r8c9: 5
diagonal r2c1 to r9c8: 5
diagonal r1c3 to r7c9: 5
diagonal r3c1 to r9c7: 3
diagonal r1c4 to r6c9: 4
diagonal r4c1 to r9c6: 4
diagonal r1c5 to r5c9: 1
diagonal r5c1 to r9c5: 3
diagonal r1c6 to r4c9: 2
diagonal r6c1 to r9c4: 2
