#!/usr/bin/env python3
"""Runs the built program on lessons, and on large and hard puzzles with measured diagonals."""
import random
import sys
import time

sys.dont_write_bytecode = True
from reports import *

SIZE = 1000
SMALLER_LESSONS = [(5, 5), (6, 8), (8, 7), (3, 8)]


def all_diagonals(height, width):
    tops = [(0, column, step) for column in range(width) for step in (1, -1)]
    tops += [(row, *side) for row in range(1, height) for side in ((0, 1), (width - 1, -1))]
    return [
        [(row + at, column + step * at) for at in range(min(height - row, room))]
        for row, column, step in tops
        for room in [width - column if step == 1 else column + 1]
    ]


def check_lesson(hidden, direction=None):
    """Follows each suggestion to the end, and returns the seconds that the slowest step took."""
    diagonals, slowest = [], 0
    while True:
        lines, start = measure(hidden, diagonals), time.monotonic()
        report = run(counts_of(hidden), lines, 0, options_for(direction))
        slowest = max(slowest, time.monotonic() - start)
        if direction:
            assert before_advice(report) == before_advice(run(counts_of(hidden), lines, 0))
        if "The only matching pattern" in report:
            assert grids_in(report, len(hidden)) == [(hidden, 0)]
        if "Next, count" not in report:
            return slowest

        check_report(hidden, [], diagonals, direction, report)
        diagonals.append(named_diagonal(report, len(hidden), len(hidden[0]), direction))


def check_small_lessons(sizes, direction=None):
    """A step usually takes a hundredth of the two seconds that it's allowed."""
    for height, width in sizes:
        density = random.choice([0.3, 0.5, 0.5, 0.7])
        hidden = draw(height, width, lambda r, c: random.random() < density)
        assert check_lesson(hidden, direction) < 2


random.seed(1)

# Lessons of up to 8 by 8.
check_small_lessons([(8, 8)] * 60 + SMALLER_LESSONS * 5)

# The larger sizes that README.md says will work.
check_lesson(draw(10, 10, coin))
check_ambiguous(draw(20, 20, coin), [], [[(at, at) for at in range(20)]])

# Twenty undecided cells are answered in any grid, however many of its diagonals are measured.
huge_grids = [(SIZE, SIZE, (4, 5)), (100_000, 2, (10, 2))]
for (height, width, (rows, columns)), asked in zip(huge_grids, DIRECTIONS):
    board = draw(height, width, lambda r, c: (r + c) % 2)
    known = ["?" * columns + row[columns:] for row in board[:rows]] + board[rows:]
    diagonals = [cells for cells in all_diagonals(height, width) if cells[0][0] >= rows]
    for direction in [None, asked]:
        assert check_ambiguous(board, known, diagonals + [[(0, 0)]], direction) > 0
    lines = known + measure(board, diagonals) + [diagonal_line([(0, 0)], 2)]
    assert run(counts_of(board), lines, 1).endswith("allow only 0 or 1.\n")

# It gives up in time on a deep search, a huge one and a long one. Each of these blocks puts 0 or 2
# on the diagonal, but the search can't see that an odd count is hopeless.
for hidden in [draw(100, 100, coin), draw(SIZE, SIZE, coin)]:
    main_diagonal = [(at, at) for at in range(len(hidden))]
    check_too_hard(counts_of(hidden), measure(hidden, [main_diagonal]))
blocks = draw(100, 100, lambda r, c: c // 2 < r // 2 or c == r)
for direction in [None, "down-left"]:
    check_too_hard(counts_of(blocks), ["diagonal r1c1 to r100c100: 51"], options_for(direction))

# Lessons that keep to one direction have the same two seconds.
for direction in DIRECTIONS:
    check_small_lessons([(8, 8)] * 30 + SMALLER_LESSONS * 2, direction)
