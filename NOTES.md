# Notes

## Open questions about the spec
None.

## Rules that must always hold
1. Every pattern that I'm offered matches all my row counts, column counts, known cells and measured
   diagonals exactly.
2. A cell is called certain only if no matching pattern differs there, and undecided only if one
   does.
3. I'm told that my counts are impossible only if they are, and the numbers shown are true. I'm
   shown rows and columns that really conflict, or else the first diagonal that can't be met along
   with those before it, with exactly the counts that it could have. Rule 7 has the one exception.
4. Exchanging all the cells of a numbered entry changes no count and no known cell.
5. A suggested diagonal has different counts in two matching patterns. I'm told that no diagonal
   helps only if none does.
6. `--direction` affects only the choice of the next diagonal, which then runs the way that I asked.
   If only the other way would help, I'm told just that. The option decides whether I get a report
   only where the command gives up on that choice itself.
7. The command never guesses. If it can't settle a puzzle with measured diagonals, it shows the
   first diagonal whose count doesn't fit its own cells. If each fits, it says "too hard" and prints
   no report. It always settles a grid of up to 8 by 8, whatever its diagonals and options, and a
   puzzle whose rows, columns and known cells leave at most 20 cells undecided. For other puzzles,
   a higher `--loops`, or even a diagonal that says nothing new, may make it give up.
8. The same puzzle and options always give the same answer, whatever the machine or the clock.

## Other rules
- Diagonals run at 45 degrees, from edge to edge without wrapping. A corner cell is a diagonal by
  itself. The top right and bottom left ones are down-right, and the other two are down-left.
- `r1c3 to r1c3` is the same diagonal as `r1c3`. The report lists the measured diagonals in the
  order given, upper end first.
- Each numbered entry is a smallest set of cells whose exchange gives another matching pattern, and
  which includes the first undecided cell that's in no earlier entry. Entries may overlap, so each
  applies by itself to the first pattern.
- An entry's loops may share a row or a column. The one through that first cell comes first, and
  starts in its row. Each further loop starts in its top row.
- Known cells are counted among the certain ones.
- One conflict is shown: a single line if there is one, or else totals that differ, or else a set of
  rows and columns. That set needn't be the smallest. A diagonal is blamed only if the rows, columns
  and known cells don't conflict by themselves.
- A diagonal's room, and its cells known to be filled, go by the known cells that I gave, as a row's
  do. Cells that the rows and columns make certain don't count.
- A line, and so a comment, ends at any of Unicode's line breaks: LF, CR LF, CR, vertical tab, form
  feed, U+0085, U+2028 or U+2029.
- Any of Unicode's spaces, such as a no-break one, serves as a space.
- A count that's more than its line or diagonal can hold is a conflict, and not a mistake in the
  input. A count that's negative, or above README.md's limit, is a mistake.
- If the reader of the report goes away, as with `| head`, the command ends quietly with exit code
  141.
