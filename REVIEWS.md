# Reviews

## 2027-01-09, at 2ede3e5 (after `--direction`)

### Bug: with `--direction`, some 8 by 8 lessons are "too hard"

Every step of a lesson of up to 8 by 8, with a random hidden pattern and each suggestion followed,
has to be answered. The ticket for `--direction` says that this holds with the option too, and so
does README.md. Two of 69,309 such lessons ended with no report, "too hard" and exit code 4. Both
steps are answered without the option, so the option also changes more than the report's last part.

Run each with `tmp/main --direction down-right`. Its diagonals are the program's own suggestions, in
order. Both also give up with `--loops 1`, and with `--direction down-left`. The right answers come
from a separate program that listed every matching pattern.

**First input,** from the hidden pattern
`#.##.### .#.###.# #..#..## #.....## ..#.##.. .#..###. ..#.#..# ..######`:

    rows: 6 5 4 3 3 4 3 6
    columns: 3 2 4 4 5 5 5 6
    diagonal r1c1 to r8c8: 5
    diagonal r1c2 to r7c8: 4
    diagonal r2c1 to r8c7: 2
    diagonal r1c3 to r6c8: 2
    diagonal r3c1 to r8c6: 4
    diagonal r1c4 to r5c8: 3
    diagonal r4c1 to r8c5: 2

- Right answer: exit code 0, and the report that it gives without the option (in 0.3 s), but
  suggesting r1c5 to r4c8. Among the 18,022 matching patterns, that diagonal has 2, 3 or 4. It has
  four undecided cells, and wins the tie with r5c1 to r8c4.
- What it did: `shapes: this puzzle is too hard to settle with its diagonals`, and exit code 4.

**Second input,** from `......## .##..#.# .#..##.. .#..##.. #.#...## #..#.#.. ##.###.. ..###.##`:

    rows: 2 4 3 3 4 3 5 5
    columns: 3 4 3 3 4 5 3 4
    diagonal r1c1 to r8c8: 3
    diagonal r1c2 to r7c8: 2
    diagonal r2c1 to r8c7: 3
    diagonal r1c3 to r6c8: 3
    diagonal r3c1 to r8c6: 4
    diagonal r1c4 to r5c8: 2
    diagonal r4c1 to r8c5: 2
    diagonal r1c5 to r4c8: 1
    diagonal r5c1 to r8c4: 2

- Right answer: exit code 0, and the report that it gives without the option (in 1.2 s), but ending
  with "No down-right diagonal would help, though one that runs the other way would." and a cell to
  look at. The 8,245 matching patterns agree on every down-right diagonal, and not on r1c7 to r7c1.
- What it did: the same message, and exit code 4.

### Known gaps, for the owner to decide

README.md or NOTES.md allows each of these, but each leaves an instructor with no report.

- **Dropping `--direction` partway can make an 8 by 8 puzzle too hard.** The puzzle `down_right` in
  the last test of src/solver.tests is answered at once with either direction, and gives up with none.
- **Adding it can make a larger puzzle too hard,** though the ticket says that it affects only the
  last part of the report. That happened to 10 of 2,378 puzzles of 10 by 10 to 12 by 12 whose longer
  diagonals of one slant were all measured. The message doesn't say that the option may be the cause.
- **An obvious miscount in a large grid is "too hard", and not a conflict.** A random 100 by 100
  puzzle with `diagonal r1c1: 2` exits with 4, though one cell can't hold 2. At 40 by 40 it's blamed.

### What else was tried, with no bug found

- 24,848 random puzzles of up to 7 by 7 or 2 by 11, with known cells, diagonals and wrong counts,
  each with no direction and with both. The printed patterns, marks, entries, suggestions, ties and
  blamed diagonals were checked against a separate list of all the answers, and the sums of crossing
  conflicts against the puzzle.
- 34,605 lessons of 8 by 8 with no direction, at densities from 0.2 to 0.8, like the 69,309 above.
  Also, with and without one, 3,412 with symmetric or blocky patterns, and 2,147 with miscounts.
- Discs, rings, triangles and gradients of 2,000 by 2,000, narrow grids of a million cells, every
  loop at 1,000 by 1,000, and 20 undecided cells in 2,000 by 2,000. No run took more than about five
  seconds, even one that gave up. The first square grid past the size limit is refused. Running out
  of memory wasn't tried.
- Missing, misspelled and repeated options (the last `--direction` wins), counts at and past
  2^63 - 1, odd spaces and bytes, a puzzle given twice or cut short, a link, a folder, and a report
  piped back in.

## 2027-01-09, at d87d539 (a second look at the same code)

No new kind of bug was found. The one above is still open, and there's a second way to reach it.

### Bug: raising `--loops` makes an 8 by 8 lesson "too hard", but only with `--direction`

The report says "Raise --loops to list them", and doing so loses the report. NOTES.md warns that
either option can make a puzzle too hard, but the tickets make no such exception for these lessons.
It happened in one of 4,455 lessons with a direction and `--loops 100`, and in none of 32,404 with
`--loops 100` alone. Unlike the two inputs above, this one is answered at the default limit, so a fix
should be tried with a high limit too.

Run `tmp/main --direction down-left --loops 100`. The diagonals are the program's own suggestions, in
order, for `..#...#. .##.#... #..####. #..#...# #..####. #.#.#.## ...#...# .###.###`:

    rows: 2 3 5 3 5 5 2 6
    columns: 4 2 4 5 4 3 5 4
    diagonal r1c8 to r8c1: 3
    diagonal r1c7 to r7c1: 3
    diagonal r2c8 to r8c2: 3
    diagonal r1c6 to r6c1: 3
    diagonal r3c8 to r8c3: 4
    diagonal r1c5 to r5c1: 1
    diagonal r4c8 to r8c4: 3
    diagonal r1c4 to r4c1: 2

- Right answer: exit code 0, and the report with 26 entries that `--loops 100` alone gives (in 0.6 s),
  but suggesting r5c8 to r8c5, as `--direction down-left` alone does (in 0.1 s). The direction may
  change only the suggestion, and the limit has no bearing on that.
- What it did: `shapes: this puzzle is too hard to settle with its diagonals`, and exit code 4. It
  does the same with `--loops 25`, and answers with `--loops 20`.

### Known gaps, for the owner to decide

- **Listing every loop can take 11 GB with no known cell,** though README.md warns of long loops only
  where known cells force them. Give both the rows and the columns the 1,000 counts
  `1 1 2 3 … 998 999`, with `--loops 1000000`. That took 21 to 29 seconds and 11 GB, for a report of
  4.1 GB. With the column counts reversed, which is the same puzzle in a mirror, it took about a second
  and 380 MB, for 106 MB. Held to 2 GB of memory, the first exits with 102 and prints no report. At
  the default limit it takes half a second.
- **A diagonal that says nothing new can make a puzzle too hard.** A random 30 by 30 puzzle with an
  empty first row exits with 4 once `diagonal r1c1: 0` is added, though that cell was already
  certain. At 25 by 25 it's answered.

### What else was tried, with no bug found

- Lessons followed past "Look at r1c2 instead", by adding that cell as known, until just the hidden
  pattern was left. At 8 by 8, there were 22,774 with a direction, 17,043 more that began with a few
  known cells, and 34,933 with no direction. Another 23,697 with a direction were 6 by 8 to 8 by 7.
  None gave up, and no step took over 0.6 s.
- That reports without `--direction` are as they were. On 236,097 puzzles, the output and exit code
  were the same as at 63d5a03, before the option, and so was the total time. The 67,225 with no
  diagonal also matched 983218a, before measured diagonals.
- 1,817 puzzles of 8 by 8 to 16 by 16, with up to 44 scattered unknown cells and one to three
  diagonals. The patterns, marks, smallest entries, "together with" loops, suggestions and allowed
  counts were checked against a separate list of all the answers.
- Grids of 2,000 by 2,000 whose unknown cells make a band, disc or triangle, and shuffled or
  impossible staircases. Also grids of up to 2,400 by 2,400 and 2 by 2,000,000, with one diagonal,
  one slant or both measured. Those that gave up did so within three seconds.
- Input from a terminal, a named pipe and a slow non-blocking pipe, odd file names, UTF-16, closed
  streams, a full disk, a limit on file size, and the edges of `--loops`.
