# Notes

## Open questions about the spec
- **Should a measured diagonal count be accepted as input?** The spec only has the command suggest
  one, so it isn't. With diagonal counts, the problem is no longer a network flow. Known cells
  are no substitute, since a count often settles no cell. For `1 1 1` by `1 1 1`, a count of 1 on the
  suggested diagonal leaves three of the six answers, and all nine cells undecided.
- **What if no diagonal helps?** The spec assumes that one always does, but different patterns can
  agree on every row, column and diagonal. The command then says so, and suggests looking at one
  undecided cell.
- **Should a puzzle that needs gigabytes be refused?** The spec gives no size, so only the graph
  library's limit applies. A file of 130 KB can ask for 60 GB, and a high `--loops` can make a report
  far larger than the grid. Lower limits would prevent both, and refuse puzzles that a large machine
  can solve.
- **Does a conflict have to be as small as possible?** The spec only asks for a set that shows it, so
  the set that the flow finds is shown, and now and then one of its lines isn't needed. Dropping such
  lines would take one more pass.

## Rules that must always hold
1. Every pattern that I'm offered matches all my row counts, column counts and known cells exactly.
2. A cell is called certain only if no matching pattern differs there, and undecided only if one
   does.
3. I'm told that my counts are impossible only if they are, and then I'm shown rows and columns
   whose numbers really conflict.
4. Exchanging the cells of a loop that I'm shown changes no count and no known cell.
5. A suggested diagonal has different counts in two matching patterns, and I'm told that no diagonal
   helps only if none does.

## Other rules
- Diagonals run at 45 degrees, in either direction, from edge to edge without wrapping. A corner
  cell is a diagonal by itself.
- Of the diagonals whose count can vary, the one with the most undecided cells is suggested. A tie
  goes to the one that has the earliest undecided cell in reading order, and then to the one that
  runs down to the right.
- Each loop is a shortest one through the first undecided cell that's on no earlier loop. Loops may
  overlap, so each applies by itself to the first pattern.
- Known cells are counted among the certain ones.
- If only one pattern matches, the report shows just that pattern.
- One conflict is shown: a single line if there is one, or else totals that differ, or else a set of
  rows and columns. That set isn't always the smallest.
- A line, and so a comment, ends at any of Unicode's line breaks: LF, CR LF, CR, vertical tab, form
  feed, U+0085, U+2028 or U+2029.
- Any of Unicode's spaces, such as a no-break one, serves as a space.
- A count that's more than its line can hold is a conflict, and not a mistake in the input. A count
  that's negative, or above 2^63 - 1, is a mistake.
- A puzzle has at least one row and one column. One whose cells and lines number more than 2^30 is
  refused, since the graph library can't hold it. At about 60 bytes a cell, or 200 in a very narrow
  grid, memory usually runs out before that. The program then exits with 102 if it's refused the
  memory, but the system may instead kill it with no message.
- If the reader of the report goes away, as with `| head`, the command ends quietly with exit code
  141.
- The same puzzle always gives the same report.
