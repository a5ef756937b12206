# shapes

Rebuilds a pattern of filled grid cells from its row and column counts.
