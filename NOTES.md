# Notes

## Open questions about the spec
- **Should a measured diagonal count be accepted as input?** The spec only has the command suggest
  one, so it isn't. With diagonal counts, the problem is no longer a network flow. What a
  measurement reveals can be entered as known cells.
- **What if no diagonal helps?** The spec assumes that one always does, but different patterns can
  agree on every row, column and diagonal. The command then says so, and suggests looking at one
  undecided cell.

## Rules that must always hold
1. Every pattern that I'm offered matches all my row counts, column counts and known cells exactly.
2. A cell is called certain only if no matching pattern differs there, and undecided only if one
   does.
3. I'm told that my counts are impossible only if they are, and then I'm shown rows and columns
   whose numbers really conflict.
4. Exchanging the cells of a loop that I'm shown changes no count and no known cell.
5. A suggested diagonal has different counts in two matching patterns, and I'm told that no diagonal
   helps only if none does.
