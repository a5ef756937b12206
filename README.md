# shapes

This command is for an instructor who teaches scanning with a hidden pattern of filled cells. You
tell it how many cells are filled in each row and column. It shows a pattern that matches those
counts, marks the cells that are certain, and suggests a diagonal to count next. You add that count
and run it again, until only one pattern is left.

## A first lesson

Run `stet build`, which writes the program to `tmp/main`. Then put the first counts in a file, with
the rows from top to bottom and the columns from left to right, and give that file to the program.

    $ printf 'rows: 3 1 1\ncolumns: 2 2 1\n' > tmp/lesson.txt
    $ tmp/main tmp/lesson.txt
    A matching pattern, with loop 1 in brackets

         c1 c2 c3
      r1  #  #  #   3
      r2 [#][.] .   1
      r3 [.][#] .   1
          2  2  1

    Loops, any one of which can be exchanged without changing a count

      1. empty r2c1, fill r2c2, empty r3c2, fill r3c1

    What's certain

         c1 c2 c3
      r1  #  #  #   3
      r2  ?  ?  .   1
      r3  ?  ?  .   1
          2  2  1

    3 certainly filled (#), 2 certainly empty (.), 4 undecided (?)

    Next, count the filled cells on the diagonal from r2c1 to r3c2

    The pattern above has 2 there:

         c1 c2 c3
      r1  #  #  #   3
      r2 [#] .  .   1
      r3  . [#] .   1
          2  2  1

    This one also matches, and has 0:

         c1 c2 c3
      r1  #  #  #   3
      r2 [.] #  .   1
      r3  # [.] .   1
          2  2  1

In these grids, `#` is a filled cell and `.` is an empty one. The name r2c1 means row 2, column 1.

The report begins with one pattern that matches. A loop is a way to change that pattern: if you
empty and fill its cells as listed, every count stays the same. A cell is certain if all the
matching patterns agree on it, and undecided if they don't. The report ends with a diagonal to
count, and shows two patterns that its count would tell apart.

Suppose that you count that diagonal in the hidden pattern, and find no filled cell. Add the count
to the file, and run the program again.

    $ echo 'diagonal r2c1 to r3c2: 0' >> tmp/lesson.txt
    $ tmp/main tmp/lesson.txt
    Measured diagonals

      r2c1 to r3c2: 0

    The only matching pattern

         c1 c2 c3
      r1  #  #  #   3
      r2  .  #  .   1
      r3  #  .  .   1
          2  2  1

    Every cell is certain, so there's nothing left to measure.

This lesson is over. A larger one takes more rounds, and you add a line in each. If no diagonal
would help, the report says so, and names an undecided cell to look at instead. You can then add
that cell as a known one, as the next section shows.

## Writing a puzzle

A puzzle needs a `rows:` line and a `columns:` line. If you name no file, the program reads the
puzzle from standard input. Anything after `//` on a line is a comment.

For each diagonal that you've measured, add a line anywhere in the puzzle. It names the diagonal's
two ends, in either order, and gives one count. A diagonal of one cell is written
`diagonal r1c3: 1`. You have to give a whole diagonal, from edge to edge, and you can give it only
once.

If you know some of the cells, add a line for each row of the grid, with `#` for filled, `.` for
empty and `?` for unknown. The spaces between cells are optional. This puzzle has one known cell:

    rows: 3 1 1
    columns: 2 2 1
    ? ? ?
    # ? ?
    ? ? ?

## When no pattern matches

If your counts are impossible, the report shows the rows and columns that conflict.

    $ printf 'rows: 1 1\ncolumns: 1 1\n? .\n# ?\n' | tmp/main
    No pattern matches

         c1 c2
      r1 [?] .   1
      r2  #  ?   1
          1  1

    The conflict is in the brackets, where row 1 and column 1 cross.
      At least 1 must be filled there for row 1: 1 in all, with room for 0 elsewhere.
      At most 0 can be filled there for column 1: 1 in all, with 1 known elsewhere.

If only the diagonals cause the conflict, the report blames the first one that can't be met along
with those before it, and lists the counts that it could have.

    The count of diagonal r1c1 to r3c3 is 2, but the rows, columns, known cells and earlier diagonals allow only 0, 1 or 3.

## Options and exit codes

**`--loops N`** lists at most N numbered entries, in place of the usual five. With no measured
diagonal, each entry is one loop. Once a diagonal is measured, some loops keep its count only if
they are exchanged together, and those make one entry.

      1. empty r1c1, fill r1c2, empty r2c2, fill r2c1
         together with empty r3c4, fill r3c3, empty r4c3, fill r4c4

**`--direction down-right`** or **`--direction down-left`** is for a scanner with just one slant.
The diagonal r1c1 to r3c3 runs down-right, and r1c3 to r3c1 runs down-left. The program then
suggests only a diagonal that runs that way. The rest of the report is the same, and the diagonals
that you've measured count whichever way they run.

    $ printf 'rows: 3 1 1\ncolumns: 2 2 1\n' | tmp/main --direction down-left | grep Next
    Next, count the filled cells on the diagonal from r1c3 to r3c1

Rows, columns and one slant often can't settle a pattern. If only the other slant would help, the
report ends like this:

    No down-left diagonal would help, though one that runs the other way would.
    Look at r1c2 instead, which loop 1 changes.

The exit code is 0 if a pattern matches, 1 if none does, 2 for a mistake in the input or the
options, 3 if the output couldn't be written, and 4 if the puzzle is too hard.

## Limits

### Some puzzles with measured diagonals are too hard

The program then prints no report, says "too hard" and exits with 4. It gives up within about ten
seconds more than the puzzle takes without its diagonals, and it took 1 to 5 seconds where that was
measured. It gives up after a fixed amount of work, so the same puzzles are too hard on every
machine.

It never gives up on a grid of up to 8 by 8, or on a puzzle whose rows, columns and known cells
leave at most 20 cells undecided. A step of a lesson of up to 8 by 8 should take about two seconds
at most, though a rare one may take a few more. Other puzzles of that size can take longer. The
slowest that was found took about 25 seconds, with every second diagonal measured and one count
wrong.

A plain miscount is never too hard either. Where the program would otherwise give up, it blames the
first diagonal whose count doesn't fit its own cells, and exits with 1. That doesn't tell you that
the diagonals before it can be met.

    The count of diagonal r1c100 to r100c1 is 500, but it has room for only 100.
    The count of diagonal r1c100 to r100c1 is 4, but it already has 5 known to be filled.

A puzzle that's too hard with a high `--loops` may be answered with a lower one. Choosing the next
diagonal has a limit of its own, so `--direction` decides whether you get a report only where that
choice is itself too hard.

The table shows how lessons went in practice. Each had a random hidden pattern and no known cells,
and followed every suggestion. About half of the cells were filled, or 30% to 60% at 8 by 8.

| Grid | With `--direction` | What happened | Slowest step |
|-|-|-|-|
| 8 by 8 | No | All of 10,000 lessons were finished. | 0.3 s |
| 8 by 8 | Yes | All of 20,000 were finished. | 0.4 s |
| 9 by 9 | No | All of 300 were finished. | 1.3 s |
| 9 by 9 | Yes | All of 300 were finished. | 3 s |
| 10 by 10 | No | It gave up partway through 3 of 100. | 5 s |
| 10 by 10 | Yes | It gave up partway through 15 of 100. | 4 s |
| 11 by 11 | No | It gave up partway through 14 of 24. | 4 s |
| 25 by 25 | No | The first three diagonals were answered in all of 12. | 1.5 s |
| 40 by 40 | No | Even one diagonal was too hard. | 4 s |

### Large grids take time and memory

With no measured diagonal, a puzzle is never too hard. A grid of 2,000 by 2,000 takes 1 to 3 seconds
and 230 MB, and one of 10,000 by 10,000 takes about 6 GB and a minute or more.

A grid needs at least one row and one column, and a count can be at most 2^63 - 1. A grid is refused
if its cells, rows and columns together number more than 2^30. Memory usually runs out before that,
since a cell takes about 60 bytes, or 200 in a very narrow grid. The program then exits with 102 if
it's refused the memory, but the system may instead kill it with no message.

### A high `--loops` can give a huge report

Listing every loop of a million cells usually takes about a second. But known cells can force the
loops to be long, and so can the counts alone, and the whole report is held in memory. One puzzle of
500 by 500 with known cells gives a report of 700 MB, and needs 2 GB. With no known cell, and the
1,000 counts `1 1 2 3 … 999` for both rows and columns, `--loops 1000000` takes 34 seconds and 11 GB
for a report of 4.1 GB. Without the option, that puzzle takes under a second.

## What's proved and what's only tested

### Proved

The rules below are proved for every puzzle that the program answers. The work on measured diagonals
is itself proved. The work that finds a pattern, certain cells, loops and conflicts from the rows
and columns is not. Its results are **checked on every run** instead, and the program crashes before
it prints anything if a check fails.

- The pattern that's offered matches every known cell and every count, including the measured
  diagonals. If any diagonal is measured, this pattern fills the first cell, in reading order, at
  which any other matching pattern differs from it.
- Every cell is called either certain or undecided. No matching pattern differs at a certain cell,
  and some matching pattern does differ at each undecided one.
- A numbered entry is made of loops that share no cell, and exchanging just their cells gives
  another matching pattern. With no measured diagonal, an entry is one loop.
- There are no more entries than `--loops` allows, and fewer only if every undecided cell is in one.
- The second pattern that's shown for a diagonal matches too, and the two counts are right and
  differ.
- The suggested diagonal runs in the direction that you asked for, if any. Of the diagonals that do,
  and whose count can vary, it has the most undecided cells. A tie goes to the one with the earliest
  undecided cell in reading order, and then to the one that runs down-right.
- "No diagonal count would help" means that all matching patterns agree on every diagonal's count.
- "No down-left diagonal would help" means that they agree on every down-left count, but differ on
  some down-right one. The same goes for the other direction.
- If your counts are called impossible, no pattern matches. If rows and columns are blamed, the
  totals worked out for them are right and can't both be met. If a diagonal is blamed with a list of
  counts, it's the first that can't be met, and the list has exactly the counts that it could have,
  in ascending order.
- A diagonal that's blamed for a plain miscount is the first whose count doesn't fit its own cells,
  and the numbers worked out for it are right.

It's also proved that a puzzle is never too hard if it has no measured diagonal, if it has a plain
miscount, or if its grid is at most 8 by 8. A diagonal that's blamed in such a small grid always
comes with the full list of counts. And the program is proved not to give up if it finds that the
rows, columns and known cells leave at most 20 cells undecided. That it doesn't find more than there
really are is only tested.

The proofs start from a puzzle that has been read, and end before the report is worded or drawn.
They don't say that a run finishes, or that it doesn't crash. The compiler also checks that reading,
solving and wording use no clock, random numbers or files.

### Only tested

The things below are only tested. Many of the tests compare the program with a slow list of every
matching pattern, for 1,500 puzzles of up to 20 cells, and for 1,500 of up to 25 cells with measured
diagonals.

- The checks that are made on every run pass. This is also tried on random puzzles of up to 16 by
  16.
- Each entry is a smallest change to the first undecided cell that's in no earlier entry, and its
  loops are written in the right order and from the right row. With no measured diagonal, its size
  is also tried on random puzzles of up to 16 by 16.
- `--direction` changes only the last part of the report, and loses a report only if choosing the
  diagonal is itself too hard.
- When several sets of rows and columns conflict, the expected one is shown.
- A puzzle is read as it was meant. Random puzzles are written out in different ways, and have to
  read back the same.
- The printed report is true. Its grids, brackets, loops, names and numbers are read back from the
  text and checked against the puzzle, and the built program is tried on grids of a million cells.
- Larger puzzles with diagonals are answered or given up on as expected. The tests include 20
  undecided cells in huge grids, puzzles that take a long time, and puzzles that are too hard.
- The program is quick enough. Each step has two seconds in 80 lessons of up to 8 by 8, and in 76
  more with a direction. Each large run has 20 seconds, even when it lists every loop of a square,
  tall or wide grid.
- The options and exit codes work as described.

Running out of memory isn't tested, and the times under "Limits" were measured by hand.

`stet prove` checks the proofs. `stet test --scripts` runs all the tests, and needs Python 3.
