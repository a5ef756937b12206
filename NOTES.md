# Notes

## Open questions about the spec
None.

## Rules that must always hold
1. Every pattern that I'm offered matches all my row counts, column counts, known cells and measured
   diagonals exactly.
2. A cell is called certain only if no matching pattern differs there, and undecided only if one
   does.
3. I'm told that my counts are impossible only if they are. I'm then shown rows and columns whose
   numbers really conflict, or else the first diagonal that can't be met along with those before it,
   with exactly the counts that it could have. If that's too hard to work out, I'm shown the first
   diagonal whose count doesn't fit its own cells, if there is one. The numbers shown are true.
4. Exchanging all the cells of a numbered entry changes no count and no known cell.
5. A suggested diagonal has different counts in two matching patterns, and runs the way that I asked
   with `--direction`. I'm told that no diagonal helps only if none does, in either direction.
6. The command never guesses. If it can't settle a puzzle with measured diagonals, and each count
   fits its diagonal, it gives up and prints no report. Whether it does never depends on the machine
   or the clock.
7. A puzzle of up to 8 by 8 is never too hard, whatever its diagonals and options. Nor is one whose
   rows, columns and known cells leave at most 20 cells undecided.
8. `--direction` decides whether I get a report only where choosing the next diagonal is itself too
   hard.

## Other rules
- Diagonals run at 45 degrees, in either direction, from edge to edge without wrapping. A corner
  cell is a diagonal by itself. The top right and bottom left ones are down-right, and the other two
  are down-left.
- Of the diagonals whose count can vary, the one with the most undecided cells is suggested. A tie
  goes to the one that has the earliest undecided cell in reading order, and then to the one that
  runs down to the right. With `--direction`, the choice is among those that run that way.
- If no diagonal would help, the report says so, and names an undecided cell to look at. If some
  would, but none that runs the way I asked, it says just that of my direction, and names the cell.
- `--direction` changes only that last part of a report. Measured diagonals count whichever way they
  run.
- Each numbered entry is a smallest set of cells whose exchange gives another matching pattern, and
  which includes the first undecided cell that's in no earlier entry. Entries may overlap, so each
  applies by itself to the first pattern. With no measured diagonal, an entry is always one loop.
- An entry's loops share no cell, though they may share a row or a column. The one through that
  first cell comes first, and starts in its row. Each further loop starts in its top row.
- With measured diagonals, the first pattern is the one that beats every other that matches. Of two
  patterns, the winner fills the earliest cell, in reading order, at which they differ.
- A measured diagonal has to be whole, has one count and is given once. Its ends may come in either
  order, and `r1c3 to r1c3` is the same as `r1c3`. The report lists the diagonals in the order given,
  upper end first.
- Known cells are counted among the certain ones.
- If only one pattern matches, the report shows just that pattern.
- One conflict is shown: a single line if there is one, or else totals that differ, or else a set of
  rows and columns. That set needn't be the smallest. A diagonal is blamed only if the rows, columns
  and known cells don't conflict by themselves.
- A diagonal's room, and its cells known to be filled, go by the known cells that I gave, as a row's
  do. Cells that the rows and columns make certain don't count.
- A line, and so a comment, ends at any of Unicode's line breaks: LF, CR LF, CR, vertical tab, form
  feed, U+0085, U+2028 or U+2029.
- Any of Unicode's spaces, such as a no-break one, serves as a space.
- A count that's more than its line or diagonal can hold is a conflict, and not a mistake in the
  input. A count that's negative, or above 2^63 - 1, is a mistake.
- A puzzle has at least one row and one column. One whose cells and lines number more than 2^30 is
  refused, since the graph library can't hold it. At about 60 bytes a cell, or 200 in a very narrow
  grid, memory usually runs out before that. The program then exits with 102 if it's refused the
  memory, but the system may instead kill it with no message.
- If the reader of the report goes away, as with `| head`, the command ends quietly with exit code
  141.
- Above 8 by 8, `--loops` affects whether a puzzle with diagonals is too hard, so one that is with a
  high limit may be answered with a lower one. Even a diagonal that says nothing new may make a large
  puzzle too hard.
- The same puzzle always gives the same report.
