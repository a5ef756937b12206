# shapes

Rebuilds a pattern of filled grid cells from its row and column counts. It shows a matching pattern,
loops of cells that can be exchanged, which cells are certain, and which diagonal to count next.

## Running it

`stet build` writes the program to `tmp/main`. It reads a puzzle from a file, or from standard input.

    $ printf 'rows: 3 1 1\ncolumns: 2 2 1\n' | tmp/main
    A matching pattern, with loop 1 in brackets

         c1 c2 c3
      r1  #  #  #   3
      r2 [#][.] .   1
      r3 [.][#] .   1
          2  2  1

    Loops, any one of which can be exchanged without changing a count

      1. empty r2c1, fill r2c2, empty r3c2, fill r3c1

    What's certain

         c1 c2 c3
      r1  #  #  #   3
      r2  ?  ?  .   1
      r3  ?  ?  .   1
          2  2  1

    3 certainly filled (#), 2 certainly empty (.), 4 undecided (?)

    Next, count the filled cells on the diagonal from r2c1 to r3c2

    The pattern above has 2 there:

         c1 c2 c3
      r1  #  #  #   3
      r2 [#] .  .   1
      r3  . [#] .   1
          2  2  1

    This one also matches, and has 0:

         c1 c2 c3
      r1  #  #  #   3
      r2 [.] #  .   1
      r3  # [.] .   1
          2  2  1

If some cells are known, add a line for each row, with `#` for filled, `.` for empty and `?` for
unknown. Spaces between cells are optional, and `//` starts a comment. Impossible counts come with
the rows and columns that conflict:

    $ printf 'rows: 1 1\ncolumns: 1 1\n? .\n# ?\n' | tmp/main
    No pattern matches

         c1 c2
      r1 [?] .   1
      r2  #  ?   1
          1  1

    The conflict is in the brackets, where row 1 and column 1 cross.
      At least 1 must be filled there for row 1: 1 in all, with room for 0 elsewhere.
      At most 0 can be filled there for column 1: 1 in all, with 1 known elsewhere.

Five loops are listed at most, and `--loops N` changes that. The exit code is 0 if a pattern matches,
1 if none does, 2 for a mistake in the input or the options, and 3 if the output couldn't be written.

A grid of 2,000 by 2,000 takes 1 to 3 seconds and 230 MB, and one of 10,000 by 10,000 about 6 GB and
a minute or more. Listing every loop of a million cells usually takes about a second. But known cells
can force the loops to be long, and the report is held in memory: one puzzle of 500 by 500 gives a
report of 700 MB, and needs 2 GB.

## What's proved, checked and tested

The searches (network flow, components, forests and paths) aren't proved. What they find is **checked
on every run**, and the program crashes before printing anything if a check fails. Given those
checks, these are **proved** for every puzzle:

- The pattern that's offered matches every count and known cell.
- Every cell gets one mark. No matching pattern differs at a cell that's called certain, and some
  matching pattern does differ at each cell that's called undecided.
- Exchanging a listed loop changes just that loop's cells, and gives another matching pattern.
- The list of loops keeps to its limit, and stops short of it only once every undecided cell is on a
  loop.
- The second pattern shown for a diagonal matches too, and the two counts are right and differ.
- Of the diagonals whose count can vary, the one that's suggested has the most undecided cells, with
  ties settled as NOTES.md says.
- If no diagonal is suggested, all matching patterns have the same count on every diagonal.
- If the counts are called impossible, no pattern matches, and the totals worked out for the
  conflict's rows and columns are right and can't both be met.

**The proofs stop at `solve`,** in src/solver.stet. They start from a puzzle that has been read, and
end before anything is worded or drawn. They don't say that a run finishes, or that it doesn't crash.
The compiler also checks that reading, solving and wording use no clock, random numbers or files.

The rest is **only tested**, mostly against a list of all the answers to 1,500 puzzles of up to 20
cells (src/model.tests):

- That the searches always pass their checks. This is also tried on random puzzles of up to 16 by 16.
- That each loop is a shortest one through the first undecided cell that's on no earlier loop, on
  random puzzles of up to 16 by 16.
- Which conflict is shown, when there are several.
- Reading the puzzle. Random puzzles are written out in different ways, and have to read back the
  same.
- The printed report. src/reader.tests reads its grids, brackets, loops, names and numbers back from
  the text, and checks them against the puzzle. test/large.py, which needs Python 3, checks the
  built program's report on grids of a million cells.
- Speed. test/large.py gives each run 20 seconds, and lists every loop of square, tall and wide grids.
- The options and exit codes, in src/main.tests and test/run.sh.

Running out of memory isn't tested, and the times above were measured by hand.
