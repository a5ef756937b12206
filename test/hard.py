#!/usr/bin/env python3
"""Runs the built program on puzzles that take a long search, which is too slow in a plain test."""
import sys

sys.dont_write_bytecode = True
from reports import *


def answer(puzzle, options, exit_code=0):
    done = attempt_text(puzzle, options)
    assert (done.returncode, done.stderr) == (exit_code, ""), (done.returncode, done.stderr)
    return done.stdout


def check_every_way(puzzle, report, direction=None):
    """The report is for this direction. The others have to give the same, but for the advice."""
    assert answer(puzzle, options_for(direction)) == report
    for other in [None] + DIRECTIONS:
        if other != direction:
            assert before_advice(answer(puzzle, options_for(other))) == before_advice(report)


# An 8 by 8 lesson goes on after seven diagonals of one slant.
puzzle = """\
rows: 6 5 4 3 3 4 3 6
columns: 3 2 4 4 5 5 5 6
diagonal r1c1 to r8c8: 5
diagonal r1c2 to r7c8: 4
diagonal r2c1 to r8c7: 2
diagonal r1c3 to r6c8: 2
diagonal r3c1 to r8c6: 4
diagonal r1c4 to r5c8: 3
diagonal r4c1 to r8c5: 2
"""
assert "on the diagonal from r1c5 to r4c8\n" in answer(puzzle, ["--direction", "down-right"])

# The last step of an 8 by 8 lesson that keeps to one direction.
puzzle = """\
rows: 2 4 3 3 4 3 5 5
columns: 3 4 3 3 4 5 3 4
diagonal r1c1 to r8c8: 3
diagonal r1c2 to r7c8: 2
diagonal r2c1 to r8c7: 3
diagonal r1c3 to r6c8: 3
diagonal r3c1 to r8c6: 4
diagonal r1c4 to r5c8: 2
diagonal r4c1 to r8c5: 2
diagonal r1c5 to r4c8: 1
diagonal r5c1 to r8c4: 2
"""
report = """\
Measured diagonals

  r1c1 to r8c8: 3
  r1c2 to r7c8: 2
  r2c1 to r8c7: 3
  r1c3 to r6c8: 3
  r3c1 to r8c6: 4
  r1c4 to r5c8: 2
  r4c1 to r8c5: 2
  r1c5 to r4c8: 1
  r5c1 to r8c4: 2

A matching pattern, with loop 1 in brackets

     c1 c2 c3 c4 c5 c6 c7 c8
  r1  .  .  .  .  .  .  #  #   2
  r2 [#] #  # [.] .  .  .  #   4
  r3  #  #  .  .  #  .  .  .   3
  r4  .  .  .  .  .  #  #  #   3
  r5 [.] .  .  .  #  # [#] #   4
  r6  #  .  .  #  .  #  .  .   3
  r7  .  #  #  #  #  #  .  .   5
  r8  .  #  # [#] #  # [.] .   5
      3  4  3  3  4  5  3  4

Loops, any one of which can be exchanged without changing a count

  1. empty r2c1, fill r2c4, empty r8c4, fill r8c7, empty r5c7, fill r5c1
  2. empty r2c2, fill r2c4, empty r7c4, fill r7c7, empty r5c7, fill r5c2
  3. empty r2c3, fill r2c4, empty r6c4, fill r6c7, empty r5c7, fill r5c3
  4. empty r2c2, fill r2c5, empty r7c5, fill r7c7, empty r4c7, fill r4c2
  5. empty r2c3, fill r2c6, empty r7c6, fill r7c8, empty r4c8, fill r4c3
  Further loops pass through 26 more cells. Raise --loops to list them.

What's certain

     c1 c2 c3 c4 c5 c6 c7 c8
  r1  .  .  .  .  .  .  #  #   2
  r2  ?  ?  ?  ?  ?  ?  .  #   4
  r3  ?  ?  ?  ?  ?  ?  ?  .   3
  r4  ?  ?  ?  ?  ?  ?  ?  ?   3
  r5  ?  ?  ?  ?  ?  ?  ?  ?   4
  r6  #  ?  ?  ?  ?  ?  ?  ?   3
  r7  ?  #  ?  ?  ?  ?  ?  ?   5
  r8  .  ?  #  ?  ?  ?  ?  ?   5
      3  4  3  3  4  5  3  4

6 certainly filled (#), 9 certainly empty (.), 49 undecided (?)

No down-right diagonal would help, though one that runs the other way would.
Look at r2c1 instead, which loop 1 changes.
"""
assert answer(puzzle, ["--direction", "down-right"]) == report

# Raising --loops doesn't lose the report of an 8 by 8 lesson.
puzzle = """\
rows: 2 3 5 3 5 5 2 6
columns: 4 2 4 5 4 3 5 4
diagonal r1c8 to r8c1: 3
diagonal r1c7 to r7c1: 3
diagonal r2c8 to r8c2: 3
diagonal r1c6 to r6c1: 3
diagonal r3c8 to r8c3: 4
diagonal r1c5 to r5c1: 1
diagonal r4c8 to r8c4: 3
diagonal r1c4 to r4c1: 2
"""
report = """\
Measured diagonals

  r1c8 to r8c1: 3
  r1c7 to r7c1: 3
  r2c8 to r8c2: 3
  r1c6 to r6c1: 3
  r3c8 to r8c3: 4
  r1c5 to r5c1: 1
  r4c8 to r8c4: 3
  r1c4 to r4c1: 2

A matching pattern, with loop 1 in brackets

     c1 c2 c3 c4 c5 c6 c7 c8
  r1 [#] # [.] .  .  .  .  .   2
  r2  .  .  #  .  #  .  #  .   3
  r3 [.] .  #  #  #  . [#] #   5
  r4  #  .  .  #  .  . [.][#]  3
  r5  .  .  #  # [.] #  # [#]  5
  r6  #  .  .  #  # [.][#] #   5
  r7  .  .  .  .  . [#] # [.]  2
  r8  #  # [#] # [#] # [.][.]  6
      4  2  4  5  4  3  5  4

Loops, any one of which can be exchanged without changing a count

  1. empty r1c1, fill r1c3, empty r8c3, fill r8c7, empty r3c7, fill r3c1
     together with empty r4c8, fill r4c7, empty r6c7, fill r6c6, empty r7c6, fill r7c8
     together with empty r5c8, fill r5c5, empty r8c5, fill r8c8
  2. empty r1c2, fill r1c7, empty r2c7, fill r2c1, empty r6c1, fill r6c3,
     empty r5c3, fill r5c2
  3. empty r1c2, fill r1c4, empty r5c4, fill r5c2
     together with empty r2c5, fill r2c1, empty r4c1, fill r4c5
  4. empty r1c2, fill r1c5, empty r2c5, fill r2c1, empty r4c1, fill r4c3,
     empty r3c3, fill r3c2
  5. empty r1c2, fill r1c6, empty r5c6, fill r5c5, empty r2c5, fill r2c1,
     empty r4c1, fill r4c7, empty r3c7, fill r3c2
  6. empty r1c2, fill r1c8, empty r3c8, fill r3c2
     together with empty r2c7, fill r2c1, empty r4c1, fill r4c7
  7. empty r2c5, fill r2c2, empty r8c2, fill r8c8, empty r5c8, fill r5c5
     together with empty r1c1, fill r1c5, empty r8c5, fill r8c7, empty r6c7, fill r6c6,
     empty r7c6, fill r7c8, empty r4c8, fill r4c3, empty r3c3, fill r3c1
  8. empty r2c3, fill r2c1, empty r6c1, fill r6c3
     together with empty r1c2, fill r1c4, empty r5c4, fill r5c2
  9. empty r2c5, fill r2c4, empty r4c4, fill r4c5
     together with empty r1c2, fill r1c7, empty r2c7, fill r2c1, empty r4c1, fill r4c3,
     empty r3c3, fill r3c2
  10. empty r2c5, fill r2c6, empty r5c6, fill r5c2, empty r1c2, fill r1c4,
      empty r4c4, fill r4c5
      together with empty r2c7, fill r2c1, empty r4c1, fill r4c7
  11. empty r2c3, fill r2c8, empty r3c8, fill r3c2, empty r1c2, fill r1c4,
      empty r6c4, fill r6c3
      together with empty r2c7, fill r2c1, empty r4c1, fill r4c7
  12. empty r3c4, fill r3c2, empty r1c2, fill r1c4
      together with empty r2c3, fill r2c1, empty r4c1, fill r4c3
  13. empty r3c5, fill r3c2, empty r1c2, fill r1c7, empty r2c7, fill r2c1,
      empty r4c1, fill r4c5
  14. empty r3c4, fill r3c6, empty r5c6, fill r5c2, empty r1c2, fill r1c4
      together with empty r2c7, fill r2c1, empty r4c1, fill r4c7
  15. empty r4c8, fill r4c2, empty r8c2, fill r8c8
      together with empty r1c1, fill r1c3, empty r3c3, fill r3c1
      together with empty r5c8, fill r5c5, empty r8c5, fill r8c7, empty r6c7, fill r6c6,
      empty r7c6, fill r7c8
  16. empty r4c8, fill r4c6, empty r7c6, fill r7c8
      together with empty r1c1, fill r1c4, empty r3c4, fill r3c1
      together with empty r1c2, fill r1c3, empty r2c3, fill r2c2
      together with empty r5c8, fill r5c2, empty r8c2, fill r8c8
      together with empty r7c7, fill r7c5, empty r8c5, fill r8c7
  17. empty r5c6, fill r5c1, empty r6c1, fill r6c3, empty r3c3, fill r3c2,
      empty r1c2, fill r1c6
      together with empty r2c7, fill r2c1, empty r4c1, fill r4c7
  18. empty r5c7, fill r5c5, empty r2c5, fill r2c1, empty r4c1, fill r4c7
      together with empty r1c2, fill r1c4, empty r6c4, fill r6c6, empty r5c6, fill r5c2
  19. empty r6c1, fill r6c2, empty r1c2, fill r1c4, empty r4c4, fill r4c3,
      empty r2c3, fill r2c1
  20. empty r6c5, fill r6c2, empty r1c2, fill r1c4, empty r4c4, fill r4c5
      together with empty r2c7, fill r2c1, empty r4c1, fill r4c7
  21. empty r6c8, fill r6c6, empty r7c6, fill r7c8
      together with empty r1c1, fill r1c4, empty r8c4, fill r8c7, empty r3c7, fill r3c1
      together with empty r1c2, fill r1c3, empty r2c3, fill r2c2
      together with empty r5c8, fill r5c5, empty r8c5, fill r8c8
  22. empty r7c7, fill r7c1, empty r8c1, fill r8c7
      together with empty r1c1, fill r1c4, empty r4c4, fill r4c5, empty r8c5, fill r8c8,
      empty r3c8, fill r3c1
      together with empty r1c2, fill r1c3, empty r2c3, fill r2c2
      together with empty r4c8, fill r4c7, empty r6c7, fill r6c6, empty r7c6, fill r7c8
  23. empty r7c7, fill r7c2, empty r8c2, fill r8c7
      together with empty r1c1, fill r1c3, empty r3c3, fill r3c1
      together with empty r1c2, fill r1c5, empty r8c5, fill r8c8, empty r4c8, fill r4c7,
      empty r2c7, fill r2c2
      together with empty r5c8, fill r5c5, empty r6c5, fill r6c6, empty r7c6, fill r7c8
  24. empty r7c7, fill r7c3, empty r8c3, fill r8c7
      together with empty r1c1, fill r1c3, empty r3c3, fill r3c1
      together with empty r1c2, fill r1c5, empty r2c5, fill r2c2
      together with empty r4c8, fill r4c7, empty r6c7, fill r6c6, empty r7c6, fill r7c8
      together with empty r5c8, fill r5c2, empty r8c2, fill r8c8
  25. empty r7c6, fill r7c4, empty r3c4, fill r3c1, empty r1c1, fill r1c6
      together with empty r1c2, fill r1c3, empty r2c3, fill r2c2
      together with empty r3c8, fill r3c2, empty r8c2, fill r8c8
      together with empty r5c8, fill r5c5, empty r8c5, fill r8c7, empty r7c7, fill r7c8
  26. empty r8c6, fill r8c7, empty r2c7, fill r2c2, empty r1c2, fill r1c6
      together with empty r1c1, fill r1c3, empty r3c3, fill r3c1
      together with empty r4c8, fill r4c5, empty r8c5, fill r8c8
      together with empty r5c8, fill r5c1, empty r6c1, fill r6c6, empty r7c6, fill r7c8

What's certain

     c1 c2 c3 c4 c5 c6 c7 c8
  r1  ?  ?  ?  ?  ?  ?  ?  ?   2
  r2  ?  ?  ?  ?  ?  ?  ?  ?   3
  r3  ?  ?  ?  ?  ?  ?  ?  ?   5
  r4  ?  ?  ?  ?  ?  ?  ?  ?   3
  r5  ?  ?  ?  ?  ?  ?  ?  ?   5
  r6  ?  ?  ?  ?  ?  ?  ?  ?   5
  r7  ?  ?  ?  ?  ?  ?  ?  ?   2
  r8  ?  ?  ?  ?  ?  ?  ?  ?   6
      4  2  4  5  4  3  5  4

0 certainly filled (#), 0 certainly empty (.), 64 undecided (?)

Next, count the filled cells on the diagonal from r5c8 to r8c5

The pattern above has 4 there:

     c1 c2 c3 c4 c5 c6 c7 c8
  r1  #  #  .  .  .  .  .  .   2
  r2  .  .  #  .  #  .  #  .   3
  r3  .  .  #  #  #  .  #  #   5
  r4  #  .  .  #  .  .  .  #   3
  r5  .  .  #  #  .  #  # [#]  5
  r6  #  .  .  #  #  . [#] #   5
  r7  .  .  .  .  . [#] #  .   2
  r8  #  #  #  # [#] #  .  .   6
      4  2  4  5  4  3  5  4

This one also matches, and has 1:

     c1 c2 c3 c4 c5 c6 c7 c8
  r1  .  .  #  .  .  .  .  #   2
  r2  .  #  #  .  .  .  #  .   3
  r3  #  .  #  #  #  .  #  .   5
  r4  #  .  .  #  .  .  #  .   3
  r5  .  #  .  #  #  #  # [.]  5
  r6  #  .  .  #  #  # [.] #   5
  r7  #  .  .  .  . [.] .  #   2
  r8  .  .  #  # [#] #  #  #   6
      4  2  4  5  4  3  5  4
"""
assert answer(puzzle, ["--direction", "down-left", "--loops", "100"]) == report

# An 8 by 8 puzzle with one slant's longer diagonals needs no direction.
puzzle = """\
rows: 6 4 4 4 4 5 4 4
columns: 5 4 5 4 4 3 5 5
diagonal r1c1 to r8c8: 3
diagonal r1c2 to r7c8: 3
diagonal r2c1 to r8c7: 5
diagonal r1c3 to r6c8: 4
diagonal r3c1 to r8c6: 2
diagonal r1c4 to r5c8: 3
diagonal r4c1 to r8c5: 3
diagonal r1c5 to r4c8: 2
diagonal r5c1 to r8c4: 2
"""
report = """\
Measured diagonals

  r1c1 to r8c8: 3
  r1c2 to r7c8: 3
  r2c1 to r8c7: 5
  r1c3 to r6c8: 4
  r3c1 to r8c6: 2
  r1c4 to r5c8: 3
  r4c1 to r8c5: 3
  r1c5 to r4c8: 2
  r5c1 to r8c4: 2

A matching pattern, with loop 1 in brackets

     c1 c2 c3 c4 c5 c6 c7 c8
  r1 [#] #  #  # [.] .  #  #   6
  r2  #  #  #  .  .  .  .  #   4
  r3  #  .  .  .  #  .  #  #   4
  r4 [.] .  #  .  .  #  # [#]  4
  r5  #  .  .  #  .  .  #  #   4
  r6  #  .  #  .  #  #  #  .   5
  r7  .  #  .  #  #  #  .  .   4
  r8  .  #  #  # [#] .  . [.]  4
      5  4  5  4  4  3  5  5

Loops, any one of which can be exchanged without changing a count

  1. empty r1c1, fill r1c5, empty r8c5, fill r8c8, empty r4c8, fill r4c1
  2. empty r1c2, fill r1c6, empty r7c6, fill r7c8, empty r3c8, fill r3c2
  3. empty r1c3, fill r1c6, empty r6c6, fill r6c8, empty r3c8, fill r3c3
  4. empty r1c4, fill r1c5, empty r7c5, fill r7c7, empty r3c7, fill r3c6,
     empty r6c6, fill r6c4
  5. empty r2c1, fill r2c5, empty r8c5, fill r8c7, empty r4c7, fill r4c1
  Further loops pass through 31 more cells. Raise --loops to list them.

What's certain

     c1 c2 c3 c4 c5 c6 c7 c8
  r1  ?  ?  ?  ?  ?  ?  #  #   6
  r2  ?  ?  ?  ?  ?  ?  ?  #   4
  r3  ?  ?  ?  ?  ?  ?  ?  ?   4
  r4  ?  ?  ?  ?  ?  ?  ?  ?   4
  r5  ?  ?  ?  ?  ?  ?  ?  ?   4
  r6  #  ?  ?  ?  ?  ?  ?  ?   5
  r7  ?  #  ?  ?  ?  ?  ?  ?   4
  r8  .  ?  #  ?  ?  ?  ?  ?   4
      5  4  5  4  4  3  5  5

6 certainly filled (#), 1 certainly empty (.), 57 undecided (?)

Next, count the filled cells on the diagonal from r1c7 to r7c1

The pattern above has 2 there:

     c1 c2 c3 c4 c5 c6 c7 c8
  r1  #  #  #  #  .  . [#] #   6
  r2  #  #  #  .  . [.] .  #   4
  r3  #  .  .  . [#] .  #  #   4
  r4  .  .  # [.] .  #  #  #   4
  r5  #  . [.] #  .  .  #  #   4
  r6  # [.] #  .  #  #  #  .   5
  r7 [.] #  .  #  #  #  .  .   4
  r8  .  #  #  #  #  .  .  .   4
      5  4  5  4  4  3  5  5

This one also matches, and has 1:

     c1 c2 c3 c4 c5 c6 c7 c8
  r1  .  #  #  #  #  . [#] #   6
  r2  #  .  .  #  # [.] .  #   4
  r3  #  .  #  . [.] .  #  #   4
  r4  #  .  # [.] .  #  #  .   4
  r5  #  # [.] #  .  #  .  .   4
  r6  # [.] #  .  #  #  .  #   5
  r7 [.] #  .  .  #  .  #  #   4
  r8  .  #  #  #  .  .  #  .   4
      5  4  5  4  4  3  5  5
"""
check_every_way(puzzle, report)

# Nor does one of 9 by 9.
puzzle = """\
rows: 5 4 2 5 5 4 6 7 5
columns: 6 6 4 5 5 3 6 4 4
diagonal r1c1 to r9c9: 3
diagonal r1c2 to r8c9: 5
diagonal r2c1 to r9c8: 5
diagonal r1c3 to r7c9: 5
diagonal r3c1 to r9c7: 3
diagonal r1c4 to r6c9: 4
diagonal r4c1 to r9c6: 4
diagonal r1c5 to r5c9: 1
diagonal r5c1 to r9c5: 3
diagonal r1c6 to r4c9: 2
diagonal r6c1 to r9c4: 2
"""
report = """\
Measured diagonals

  r1c1 to r9c9: 3
  r1c2 to r8c9: 5
  r2c1 to r9c8: 5
  r1c3 to r7c9: 5
  r3c1 to r9c7: 3
  r1c4 to r6c9: 4
  r4c1 to r9c6: 4
  r1c5 to r5c9: 1
  r5c1 to r9c5: 3
  r1c6 to r4c9: 2
  r6c1 to r9c4: 2

A matching pattern, with loop 1 in brackets

     c1 c2 c3 c4 c5 c6 c7 c8 c9
  r1 [#] #  #  #  . [.] .  .  #   5
  r2  #  #  #  #  .  .  .  .  .   4
  r3  #  .  .  .  .  .  .  #  .   2
  r4 [.] .  .  .  #  #  #  # [#]  5
  r5  #  #  .  #  .  .  #  #  .   5
  r6  .  .  .  .  #  .  #  #  #   4
  r7  #  #  .  #  #  #  #  .  .   6
  r8  #  #  #  #  #  .  #  .  #   7
  r9  .  #  #  .  # [#] #  . [.]  5
      6  6  4  5  5  3  6  4  4

Loops, any one of which can be exchanged without changing a count

  1. empty r1c1, fill r1c6, empty r9c6, fill r9c9, empty r4c9, fill r4c1
  2. empty r1c2, fill r1c5, empty r7c5, fill r7c8, empty r4c8, fill r4c2
  3. empty r1c3, fill r1c6, empty r7c6, fill r7c9, empty r4c9, fill r4c3
  4. empty r1c4, fill r1c6, empty r9c6, fill r9c8, empty r3c8, fill r3c4
     together with empty r2c3, fill r2c5, empty r6c5, fill r6c3
  5. empty r2c1, fill r2c6, empty r9c6, fill r9c8, empty r4c8, fill r4c1
  Further loops pass through 43 more cells. Raise --loops to list them.

What's certain

     c1 c2 c3 c4 c5 c6 c7 c8 c9
  r1  ?  ?  ?  ?  ?  ?  .  .  #   5
  r2  ?  ?  ?  ?  ?  ?  ?  .  .   4
  r3  ?  ?  ?  ?  ?  ?  ?  ?  .   2
  r4  ?  ?  ?  ?  ?  ?  ?  ?  ?   5
  r5  ?  ?  ?  ?  ?  ?  ?  ?  ?   5
  r6  ?  ?  ?  ?  ?  ?  ?  ?  ?   4
  r7  #  ?  ?  ?  ?  ?  ?  ?  ?   6
  r8  #  #  ?  ?  ?  ?  ?  ?  ?   7
  r9  .  #  #  ?  ?  ?  ?  ?  ?   5
      6  6  4  5  5  3  6  4  4

6 certainly filled (#), 6 certainly empty (.), 69 undecided (?)

Next, count the filled cells on the diagonal from r1c6 to r6c1

The pattern above has 1 there:

     c1 c2 c3 c4 c5 c6 c7 c8 c9
  r1  #  #  #  #  . [.] .  .  #   5
  r2  #  #  #  # [.] .  .  .  .   4
  r3  #  .  . [.] .  .  .  #  .   2
  r4  .  . [.] .  #  #  #  #  #   5
  r5  # [#] .  #  .  .  #  #  .   5
  r6 [.] .  .  .  #  .  #  #  #   4
  r7  #  #  .  #  #  #  #  .  .   6
  r8  #  #  #  #  #  .  #  .  #   7
  r9  .  #  #  .  #  #  #  .  .   5
      6  6  4  5  5  3  6  4  4

This one also matches, and has 0:

     c1 c2 c3 c4 c5 c6 c7 c8 c9
  r1  #  #  .  #  # [.] .  .  #   5
  r2  #  .  #  # [.] .  #  .  .   4
  r3  .  #  . [.] #  .  .  .  .   2
  r4  #  # [.] .  .  #  #  .  #   5
  r5  # [.] .  #  .  #  #  #  .   5
  r6 [.] .  #  .  .  .  #  #  #   4
  r7  #  #  .  #  #  .  #  #  .   6
  r8  #  #  #  #  #  #  #  .  .   7
  r9  .  #  #  .  #  .  .  #  #   5
      6  6  4  5  5  3  6  4  4
"""
check_every_way(puzzle, report)

# A direction doesn't lose the report of this 10 by 10 puzzle.
puzzle = """\
rows: 7 2 6 3 4 4 3 7 5 5
columns: 2 4 6 5 6 5 2 7 5 4
diagonal r1c1 to r10c10: 3
diagonal r1c2 to r9c10: 4
diagonal r2c1 to r10c9: 5
diagonal r1c3 to r8c10: 4
diagonal r3c1 to r10c8: 3
diagonal r1c4 to r7c10: 5
diagonal r4c1 to r10c7: 4
diagonal r1c5 to r6c10: 1
diagonal r5c1 to r10c6: 5
diagonal r1c6 to r5c10: 2
diagonal r6c1 to r10c5: 1
"""
report = """\
Measured diagonals

  r1c1 to r10c10: 3
  r1c2 to r9c10: 4
  r2c1 to r10c9: 5
  r1c3 to r8c10: 4
  r3c1 to r10c8: 3
  r1c4 to r7c10: 5
  r4c1 to r10c7: 4
  r1c5 to r6c10: 1
  r5c1 to r10c6: 5
  r1c6 to r5c10: 2
  r6c1 to r10c5: 1

A matching pattern, with loop 1 in brackets

       c1  c2  c3  c4  c5  c6  c7  c8  c9 c10
   r1  [#]  #   #   #   #   #   .   .  [.]  #   7
   r2   .  [.]  .   .   .   .   .   .  [#]  #   2
   r3   .   #   .   .   #   #   .   #   #   #   6
   r4   .   .   #   .   #   .   #   .   .   .   3
   r5   .   .   #   #   #   .   .   #   .   .   4
   r6   .   #   #   .   .   .   .   #   #   .   4
   r7   #   .   #   .   .   .   .   #   .   .   3
   r8  [.] [#]  .   #   #   #   .   #   #   #   7
   r9   .   .   #   #   #   #   .   #   .   .   5
  r10   .   .   .   #   .   #   #   #   #   .   5
        2   4   6   5   6   5   2   7   5   4

Loops, any one of which can be exchanged without changing a count

  1. empty r1c1, fill r1c9, empty r2c9, fill r2c2, empty r8c2, fill r8c1
  2. empty r1c2, fill r1c9, empty r2c9, fill r2c3, empty r9c3, fill r9c2
  3. empty r1c3, fill r1c9, empty r2c9, fill r2c4, empty r10c4, fill r10c3
  4. empty r1c4, fill r1c8, empty r7c8, fill r7c10, empty r3c10, fill r3c4
  5. empty r1c5, fill r1c9, empty r6c9, fill r6c10, empty r2c10, fill r2c5
  Further loops pass through 75 more cells. Raise --loops to list them.

What's certain

       c1  c2  c3  c4  c5  c6  c7  c8  c9 c10
   r1   ?   ?   ?   ?   ?   ?   ?   ?   ?   ?   7
   r2   ?   ?   ?   ?   ?   ?   ?   ?   ?   ?   2
   r3   ?   ?   ?   ?   ?   ?   ?   ?   ?   ?   6
   r4   ?   ?   ?   ?   ?   ?   ?   ?   ?   ?   3
   r5   ?   ?   ?   ?   ?   ?   ?   ?   ?   ?   4
   r6   ?   ?   ?   ?   ?   ?   ?   ?   ?   ?   4
   r7   ?   ?   ?   ?   ?   ?   ?   ?   ?   ?   3
   r8   ?   ?   ?   ?   ?   ?   ?   ?   ?   ?   7
   r9   ?   ?   ?   ?   ?   ?   ?   ?   ?   ?   5
  r10   ?   ?   ?   ?   ?   ?   ?   ?   ?   ?   5
        2   4   6   5   6   5   2   7   5   4

0 certainly filled (#), 0 certainly empty (.), 100 undecided (?)

Next, count the filled cells on the diagonal from r1c10 to r10c1

The pattern above has 4 there:

       c1  c2  c3  c4  c5  c6  c7  c8  c9 c10
   r1   #   #   #   #   #   #   .   .   .  [#]  7
   r2   .   .   .   .   .   .   .   .  [#]  #   2
   r3   .   #   .   .   #   #   .  [#]  #   #   6
   r4   .   .   #   .   #   .  [#]  .   .   .   3
   r5   .   .   #   #   #  [.]  .   #   .   .   4
   r6   .   #   #   .  [.]  .   .   #   #   .   4
   r7   #   .   #  [.]  .   .   .   #   .   .   3
   r8   .   #  [.]  #   #   #   .   #   #   #   7
   r9   .  [.]  #   #   #   #   .   #   .   .   5
  r10  [.]  .   .   #   .   #   #   #   #   .   5
        2   4   6   5   6   5   2   7   5   4

This one also matches, and has 3:

       c1  c2  c3  c4  c5  c6  c7  c8  c9 c10
   r1   .   #   #   #   .   #   .   #   #  [#]  7
   r2   .   .   .   .   #   .   .   .  [.]  #   2
   r3   .   #   .   #   #   #   .  [#]  .   #   6
   r4   .   .   #   .   #   .  [.]  #   .   .   3
   r5   #   #   #   .   .  [.]  .   #   .   .   4
   r6   .   .   #   .  [#]  .   .   #   #   .   4
   r7   .   .   #  [.]  .   .   #   .   #   .   3
   r8   #   #  [.]  #   #   #   #   .   #   .   7
   r9   .  [.]  .   #   #   #   .   #   #   .   5
  r10  [.]  .   #   #   .   #   .   #   .   #   5
        2   4   6   5   6   5   2   7   5   4
"""
check_every_way(puzzle, report, "down-left")

# A plain miscount is reported, though the counts that the diagonal could have can't be worked out.
rows = [
    57, 53, 55, 46, 39, 53, 50, 53, 56, 53, 51, 48, 53, 49, 49, 47, 50, 50, 53, 46, 41, 49, 52, 49,
    45, 51, 42, 50, 53, 49, 52, 45, 51, 53, 46, 46, 54, 47, 52, 52, 50, 48, 52, 44, 48, 49, 46, 54,
    49, 41, 55, 50, 43, 45, 56, 51, 38, 57, 52, 54, 49, 48, 59, 55, 44, 59, 49, 55, 46, 43, 58, 50,
    48, 48, 52, 49, 52, 44, 52, 49, 59, 56, 42, 45, 55, 47, 44, 41, 60, 53, 45, 58, 46, 51, 49, 48,
    49, 44, 46, 56,
]
columns = [
    47, 45, 48, 37, 50, 50, 50, 52, 55, 53, 61, 56, 44, 54, 59, 53, 49, 46, 44, 48, 45, 48, 58, 52,
    50, 46, 58, 38, 56, 47, 41, 48, 52, 53, 47, 48, 53, 44, 52, 50, 47, 45, 50, 55, 46, 46, 57, 53,
    45, 51, 47, 47, 48, 45, 55, 55, 52, 39, 43, 48, 51, 53, 57, 47, 45, 54, 51, 55, 46, 44, 48, 54,
    52, 46, 53, 45, 48, 49, 61, 45, 61, 54, 53, 44, 51, 41, 54, 48, 51, 42, 45, 54, 53, 61, 46, 52,
    46, 46, 53, 55,
]
top_rows = """\
#..#...###..##.#.####...#....####.######..###......##...#...##.##.###.#...##.####.#.#.#.##.#########
#.#.#.....#..##.#...####..#..##.#.###.##...####.####..#...###.#.#.#.####....###..##.##.#####..#..#..
#.#######.#...#.#.#####.###..#.#...#.##.##.##.#..##.###.#..##.#..##.##..#.....#.###.#.##..##.#..#..#
#.#......###....#.#######..#..#....#.#..#..##.##....#..###.##.#.#...#.##..#..#..#..#.##..##.####.#..
.....#####...#####...#......#.#.#.#.....#...##.#.##.###..#.#.#......##..###.#...#..###......#......#
.#.....#####.####...#.#.....####.#.#####..#.#.#.##.#...##...#.#.##.#.##.##.####.#.##..#..#.#..##..##
#..#.####.#..##.##.##.#.#.......#...#####.##..#...###.#.#..#.#.##.##.###.#.#.##...##.......###...###
######....#..###..##..##.##..#...#....##.#.#...##.#####.....#...####.###.#.#..####..#.#...####.###.#
.##.#..#.######.##.#####..#.####.##..#.#####.###....##..#..##.######..###..##.##.#..#...#..#.....#..
..##....#.##..#..####.#..#.###.##...##...#.#####.#..####...#.....###.#..##.#.##...###..###..####.###
""".split()
unknown = ["?" * 100] * 100
for known, count, reason in [
    ([], 500, "it has room for only 100"),
    (top_rows + unknown[10:], 4, "it already has 5 known to be filled"),
]:
    measured = ["r1c1 to r100c100: 47", f"r1c100 to r100c1: {count}"]
    report = run((rows, columns), known + [f"diagonal {line}" for line in measured], 1)
    title, listed, heading, picture, ending = report.split("\n\n")
    assert (title, heading) == ("Measured diagonals", "No pattern matches")
    assert listed.split("\n") == [f"  {line}" for line in measured]
    assert grids_in(picture, 100)[0][0] == (known or unknown)
    assert bracketed_in(picture) == [(at, 99 - at) for at in range(100)]
    assert ending == f"The count of diagonal r1c100 to r100c1 is {count}, but {reason}.\n"
