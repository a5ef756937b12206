#!/usr/bin/env python3
"""Runs the built program on large puzzles, and checks the printed report against each puzzle."""
import random
import sys

sys.dont_write_bytecode = True
from reports import *

SIZE = 1000


def check_every_loop(hidden, known=()):
    report = run(counts_of(hidden), list(known), 0, ["--loops", str(10**9)])
    assert "  1. empty" in report and "Further loops" not in report


random.seed(1)
noise = draw(SIZE, SIZE, coin)
assert check_ambiguous(noise) == SIZE * SIZE
check_ambiguous(noise, ["".join("?" if random.random() < 0.01 else x for x in r) for r in noise])
check_ambiguous(draw(50_000, 3, coin))
check_ambiguous(draw(3, 50_000, coin))

# A staircase of 2 by 2 blocks, each of which can be filled in two ways.
blocks = draw(SIZE, SIZE, lambda r, c: c // 2 < r // 2 or c == r)
assert check_ambiguous(blocks) == 2 * SIZE
every_loop = run(counts_of(blocks), [], 0, ["--loops", str(SIZE)])
assert every_loop.count(". empty") == SIZE // 2 and "Further loops" not in every_loop

# Nearly every cell needs a loop of its own, and a search for one covers most of the grid.
check_every_loop(draw(600, 600, lambda r, c: c == r or c < r - 1))

# Listing every loop is quick whatever the grid's shape, and however its filled cells are spread.
for height, width in [(600, 600), (12_000, 30), (30, 12_000), (120_000, 3), (3, 120_000)]:
    for density in [0.05, 0.5, 0.95]:
        check_every_loop(draw(height, width, lambda r, c: random.random() < density))

    slope = draw(height, width, lambda r, c: c / width < r / height + random.gauss(0, 0.2))
    check_every_loop(slope)
    check_every_loop(slope, ["".join(random.choice(["?", x]) for x in row) for row in slope])

# One loop through every row.
band = ["".join(".?"[c in (r, (r + 1) % SIZE)] for c in range(SIZE)) for r in range(SIZE)]
assert check_ambiguous(draw(SIZE, SIZE, lambda r, c: r == c), band) == 2 * SIZE

# A plain staircase has one answer, and none once a cell is moved to a longer row.
stairs = draw(SIZE, SIZE, lambda r, c: c <= r)
rows, columns = counts_of(stairs)
assert grids_in(run((rows, columns), [], 0), SIZE) == [(stairs, 0)]
rows[9] -= 1
rows[500] += 1
assert run((rows, columns), [], 1).endswith(
    "where columns 1-10 and rows 1-10 cross.\n"
    "  At least 55 must be filled there for columns 1-10: "
    f"{sum(columns[:10])} in all, with room for {10 * (SIZE - 10)} elsewhere.\n"
    "  At most 54 can be filled there for rows 1-10: 54 in all, with 0 known elsewhere.\n"
)

# A direction is kept to in a large grid.
for direction in DIRECTIONS:
    assert check_ambiguous(noise, direction=direction) == SIZE * SIZE

# Every down-left diagonal has to be tried here, since none tells a block's two fillings apart.
triples = draw(999, 999, lambda r, c: c // 3 == r // 3 and c % 3 == (r + 1) % 3)
known = ["".join(".?"[c // 3 == r // 3 and c != r] for c in range(999)) for r in range(999)]
assert check_ambiguous(triples, known, direction="down-right") == 2 * 999
assert run(counts_of(triples), known, 0, options_for("down-left")).endswith(
    "No down-left diagonal would help, though one that runs the other way would.\n"
    "Look at r1c2 instead, which loop 1 changes.\n"
)
