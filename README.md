# shapes

Rebuilds a pattern of filled grid cells from its row and column counts. It shows a matching pattern,
loops of cells that can be exchanged, which cells are certain, and which diagonal to count next. Give
it that count, and it goes on from there.

## Running it

`stet build` writes the program to `tmp/main`. It reads a puzzle from a file, or from standard input.

    $ printf 'rows: 3 1 1\ncolumns: 2 2 1\n' | tmp/main
    A matching pattern, with loop 1 in brackets

         c1 c2 c3
      r1  #  #  #   3
      r2 [#][.] .   1
      r3 [.][#] .   1
          2  2  1

    Loops, any one of which can be exchanged without changing a count

      1. empty r2c1, fill r2c2, empty r3c2, fill r3c1

    What's certain

         c1 c2 c3
      r1  #  #  #   3
      r2  ?  ?  .   1
      r3  ?  ?  .   1
          2  2  1

    3 certainly filled (#), 2 certainly empty (.), 4 undecided (?)

    Next, count the filled cells on the diagonal from r2c1 to r3c2

    The pattern above has 2 there:

         c1 c2 c3
      r1  #  #  #   3
      r2 [#] .  .   1
      r3  . [#] .   1
          2  2  1

    This one also matches, and has 0:

         c1 c2 c3
      r1  #  #  #   3
      r2 [.] #  .   1
      r3  # [.] .   1
          2  2  1

If some cells are known, add a line for each row, with `#` for filled, `.` for empty and `?` for
unknown. Spaces between cells are optional, and `//` starts a comment. Impossible counts come with
the rows and columns that conflict:

    $ printf 'rows: 1 1\ncolumns: 1 1\n? .\n# ?\n' | tmp/main
    No pattern matches

         c1 c2
      r1 [?] .   1
      r2  #  ?   1
          1  1

    The conflict is in the brackets, where row 1 and column 1 cross.
      At least 1 must be filled there for row 1: 1 in all, with room for 0 elsewhere.
      At most 0 can be filled there for column 1: 1 in all, with 1 known elsewhere.

Five loops are listed at most, and `--loops N` changes that. The exit code is 0 if a pattern matches,
1 if none does, 2 for a mistake in the input or the options, 3 if the output couldn't be written, and
4 if the puzzle is too hard.

With no measured diagonal, a grid of 2,000 by 2,000 takes 1 to 3 seconds and 230 MB, and one of
10,000 by 10,000 about 6 GB and a minute or more. Listing every loop of a million cells usually takes
about a second.

**A high `--loops` can give a huge report,** which is held in memory. Known cells can force the loops
to be long, and so can the counts alone. One puzzle of 500 by 500 with known cells gives a report of
700 MB, and needs 2 GB. With no known cell, and the 1,000 counts `1 1 2 3 … 999` for both rows and
columns, `--loops 1000000` takes 34 seconds and 11 GB for a report of 4.1 GB. At the default limit,
that puzzle takes under a second.

## Measured diagonals

For each diagonal that you've counted, add a line such as `diagonal r2c1 to r3c2: 1` anywhere in the
puzzle, with its ends in either order. A diagonal of one cell is written `diagonal r1c3: 1`. It has
to be a whole diagonal of the grid, and can be given only once.

    $ printf 'rows: 3 1 1\ncolumns: 2 2 1\ndiagonal r2c1 to r3c2: 0\n' | tmp/main
    Measured diagonals

      r2c1 to r3c2: 0

    The only matching pattern

         c1 c2 c3
      r1  #  #  #   3
      r2  .  #  .   1
      r3  #  .  .   1
          2  2  1

    Every cell is certain, so there's nothing left to measure.

A pattern now matches only if it has these counts too. Some loops keep them only when exchanged
together. Those make one numbered entry, and `--loops` counts entries:

      1. empty r1c1, fill r1c2, empty r2c2, fill r2c1
         together with empty r3c4, fill r3c3, empty r4c3, fill r4c4

If the diagonals can't all be met, the first that can't is blamed:

    The count of diagonal r1c1 to r3c3 is 2, but the rows, columns, known cells and earlier diagonals allow only 0, 1 or 3.

**Some puzzles with diagonals are too hard.** The command then prints no report, says "too hard" and
exits with 4, within about ten seconds more than the puzzle takes without its diagonals (1 to 5 where
it was measured). The limit is a fixed number of steps, so it's the same on every machine.

It doesn't apply to a grid of up to 8 by 8, or if the rows, columns and known cells leave at most 20
cells undecided, so such a puzzle is always answered. A step of a lesson of up to 8 by 8 should take
about two seconds at most, though a rare one may take a few more. Other puzzles of that size can take
longer: the slowest that was found, with every second diagonal measured and one count wrong, took
about 25 seconds.

Nor is a plain miscount too hard. Where the command would otherwise give up, it blames the first
diagonal whose count doesn't fit its own cells, and exits with 1. That doesn't say that the diagonals
before it can be met.

    The count of diagonal r1c100 to r100c1 is 500, but it has room for only 100.
    The count of diagonal r1c100 to r100c1 is 4, but it already has 5 known to be filled.

These lessons had a random hidden pattern and no known cells, and followed each suggestion. About half
of the cells were filled, or 30% to 60% at 8 by 8.

| Grid | In practice | Slowest step |
|-|-|-|
| 8 by 8 | All of 10,000 lessons were finished | 0.3 s |
| 9 by 9 | All of 300 | 1.3 s |
| 10 by 10 | Three of 100 gave up partway | 5 s |
| 11 by 11 | 14 of 24 gave up partway | 4 s |
| 25 by 25 | The first three diagonals were answered in all of 12 | 1.5 s |
| 40 by 40 | Even one diagonal was too hard | 4 s |

## Choosing a direction

For a scanner with just one slant, give `--direction down-right` or `--direction down-left`. The
diagonal r1c1 to r3c3 runs down-right, and r1c3 to r3c1 runs down-left. Only a diagonal that runs
that way is then suggested. The rest of the report is the same, and measured diagonals still count
whichever way they run.

    $ printf 'rows: 3 1 1\ncolumns: 2 2 1\n' | tmp/main --direction down-left | grep Next
    Next, count the filled cells on the diagonal from r1c3 to r3c1

Three views often can't settle a pattern. If only the other slant would help, the report ends:

    No down-left diagonal would help, though one that runs the other way would.
    Look at r1c2 instead, which loop 1 changes.

The option decides whether there's a report only where choosing the next diagonal is itself too hard,
since that choice has a limit of its own. Lessons like those above, but kept to one direction:

| Grid | In practice | Slowest step |
|-|-|-|
| 8 by 8 | All of 20,000 lessons were finished | 0.4 s |
| 9 by 9 | All of 300 | 3 s |
| 10 by 10 | 15 of 100 gave up partway | 4 s |

## What's proved, checked and tested

The rules below are **proved** for every puzzle that the command doesn't give up on. The search that
handles measured diagonals is itself proved. The steps that find a pattern, certain cells, loops and
conflicts from the rows and columns aren't. Their results are **checked on every run**, and the
program crashes before printing anything if a check fails.

- The pattern that's offered matches every known cell and every count, including measured diagonals.
  If any diagonal is measured, this pattern fills the first cell, in reading order, at which any other
  matching pattern differs from it.
- Every cell gets one mark. No matching pattern differs at a cell that's called certain, and some
  matching pattern does differ at each cell that's called undecided.
- A numbered entry is made of loops that share no cell, and exchanging just their cells gives another
  matching pattern. With no measured diagonal, it's one loop.
- There are no more entries than `--loops` allows, and fewer only if every undecided cell is in one.
- The second pattern shown for a diagonal matches too, and the two counts are right and differ.
- The suggested diagonal runs in the direction that was asked for, if any. Of the diagonals that do,
  and whose count can vary, it has the most undecided cells. A tie goes to the one with the earliest
  undecided cell, and then to the one that runs down-right.
- "No diagonal count would help" means that all matching patterns agree on every diagonal's count.
- "No down-left diagonal would help" means that they agree on every down-left count, but differ on
  some down-right one. The same goes for the other direction.
- If the counts are called impossible, no pattern matches. If rows and columns are blamed, the totals
  worked out for them are right and can't both be met. If a diagonal is blamed with a list of counts,
  it's the first that can't be met, and those are exactly the counts that it could have, ascending.
- A miscounted diagonal is the first whose count doesn't fit its own cells, and the numbers worked
  out for it are right.

It's also proved that it never gives up on a puzzle with no measured diagonal, on a grid of up to
8 by 8, or on a miscount, and that a grid of up to 8 by 8 always gets the full list of counts in place
of a miscount. The search is proved not to give up if it starts with at most 20 undecided cells. That
it starts with no more than the rows, columns and known cells leave is only tested.

**The proofs stop at `solve`,** in src/solver.stet. They start from a puzzle that has been read, and
end before anything is worded or drawn. They don't say that a run finishes, or that it doesn't crash.
The compiler also checks that reading, solving and wording use no clock, random numbers or files.

The rest is **only tested**, mostly against a list of all the answers to 1,500 puzzles of up to 20
cells, and 1,500 of up to 25 with measured diagonals (src/model.tests and src/samples.tests):

- That the searches always pass their checks. This is also tried on random puzzles of up to 16 by 16.
- That each entry is a smallest change to the first undecided cell that's in no earlier entry, and
  the order and starting rows of its loops. With no measured diagonal, the size is also tried on
  random puzzles of up to 16 by 16.
- That `--direction` changes nothing but the last part of the report, and loses a report only if
  choosing the diagonal is itself too hard.
- Which rows and columns are shown, when several conflict.
- Which larger puzzles with diagonals are answered, and how soon any is. test/diagonals.py runs 80
  lessons of up to 8 by 8 with two seconds for each step, 76 more with a direction, 20 undecided cells
  in huge grids, and puzzles that are too hard. test/hard.py has some that take a long search.
- Reading the puzzle. Random puzzles are written out in different ways, and have to read back the
  same.
- The printed report. src/reader.tests reads its grids, brackets, loops, names and numbers back from
  the text, and checks them against the puzzle. test/large.py, which needs Python 3, checks the
  built program's report on grids of a million cells.
- Speed. The Python scripts give each run 20 seconds, and test/large.py lists every loop of square,
  tall and wide grids.
- The options and exit codes, in src/main.tests and test/run.sh.

Running out of memory isn't tested, and the times above were measured by hand.
