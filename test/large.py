#!/usr/bin/env python3
"""Runs the built program on large puzzles, and checks the printed report against each puzzle."""
import os
import random
import re
import subprocess

SIZE = 1000
SECONDS = 20  # Each run should take about a second, so this leaves room for a slow machine.


def counts_of(grid):
    return [row.count("#") for row in grid], [column.count("#") for column in zip(*grid)]


def draw(height, width, is_filled):
    return ["".join(".#"[is_filled(r, c)] for c in range(width)) for r in range(height)]


def run(counts, known, exit_code, options=()):
    lines = [name + " ".join(map(str, line)) for name, line in zip(["rows: ", "columns: "], counts)]
    text = "\n".join(lines + known)
    command = [os.environ["PROGRAM"], *options]
    done = subprocess.run(command, input=text, capture_output=True, text=True, timeout=SECONDS)
    assert (done.returncode, done.stderr) == (exit_code, ""), (done.returncode, done.stderr)
    check_labels(done.stdout, counts)
    return done.stdout


def check_labels(report, counts):
    """Checks the names and counts around each grid."""
    rows, columns = counts
    pictures = [part.split("\n") for part in report.split("\n\n") if re.match(r" +c1\b", part)]
    assert pictures
    for lines in pictures:
        assert lines[0].split() == [f"c{at + 1}" for at in range(len(columns))]
        assert lines[len(rows) + 1].split() == [str(count) for count in columns]
        for at, (line, count) in enumerate(zip(lines[1:], rows)):
            assert line.lstrip().startswith(f"r{at + 1} ") and line.endswith(f" {count}")


def grids_in(report, height):
    """Returns each grid's symbols, and how many filled cells it has in brackets."""
    lines = re.findall(r"^ +r\d+ (.*) \d+$", report, re.MULTILINE)
    symbols = str.maketrans("", "", " []")
    return [
        ([line.translate(symbols) for line in grid], sum(line.count("[#]") for line in grid))
        for grid in (lines[at : at + height] for at in range(0, len(lines), height))
    ]


def agrees(pattern, marks):
    return all(mark in ("?", cell) for row in zip(marks, pattern) for mark, cell in zip(*row))


def exchanged(pattern, loop):
    grid = [list(row) for row in pattern]
    for verb, row, column in re.findall(r"(empty|fill) r(\d+)c(\d+)", loop):
        grid[int(row) - 1][int(column) - 1] = "#" if verb == "fill" else "."
    return ["".join(row) for row in grid]


def named_diagonal(report, height, width):
    """Returns the cells of the suggested diagonal, which has to run from edge to edge."""
    ends = re.search(r"the diagonal from r(\d+)c(\d+) to r(\d+)c(\d+)", report)
    top, start, bottom, end = (int(number) - 1 for number in ends.groups())
    step = 1 if start < end else -1
    cells = [(row, start + step * (row - top)) for row in range(height)]
    cells = [(row, column) for row, column in cells if 0 <= column < width]
    assert (cells[0], cells[-1]) == ((top, start), (bottom, end))
    return cells


def check_ambiguous(hidden, known=()):
    """Returns the number of undecided cells."""
    counts = counts_of(hidden)
    report = run(counts, list(known), 0)
    (pattern, _), (marks, _), (same, count), (other, other_count) = grids_in(report, len(hidden))
    loops = re.findall(r"^  \d+\. ((?:.*,\n)*.*)$", report, re.MULTILINE)
    changed = [exchanged(pattern, loop) for loop in loops]
    assert changed and pattern not in changed and same == pattern
    for answer in [hidden, pattern, other] + changed:
        assert counts_of(answer) == counts and agrees(answer, known) and agrees(answer, marks)

    diagonal = named_diagonal(report, len(hidden), len(hidden[0]))
    assert count == sum(pattern[row][column] == "#" for row, column in diagonal)
    assert other_count == sum(other[row][column] == "#" for row, column in diagonal)
    assert count != other_count
    assert f"above has {count} there" in report and f"and has {other_count}:" in report
    return sum(row.count("?") for row in marks)


def check_every_loop(hidden, known=()):
    report = run(counts_of(hidden), list(known), 0, ["--loops", str(10**9)])
    assert "  1. empty" in report and "Further loops" not in report


def coin(_row, _column):
    return random.random() < 0.5


random.seed(1)
noise = draw(SIZE, SIZE, coin)
assert check_ambiguous(noise) == SIZE * SIZE
check_ambiguous(noise, ["".join("?" if random.random() < 0.01 else x for x in r) for r in noise])
check_ambiguous(draw(50_000, 3, coin))
check_ambiguous(draw(3, 50_000, coin))

# A staircase of 2 by 2 blocks, each of which can be filled in two ways.
blocks = draw(SIZE, SIZE, lambda r, c: c // 2 < r // 2 or c == r)
assert check_ambiguous(blocks) == 2 * SIZE
every_loop = run(counts_of(blocks), [], 0, ["--loops", str(SIZE)])
assert every_loop.count(". empty") == SIZE // 2 and "Further loops" not in every_loop

# Nearly every cell needs a loop of its own, and a search for one covers most of the grid.
check_every_loop(draw(600, 600, lambda r, c: c == r or c < r - 1))

# Listing every loop is quick whatever the grid's shape, and however its filled cells are spread.
for height, width in [(600, 600), (12_000, 30), (30, 12_000), (120_000, 3), (3, 120_000)]:
    for density in [0.05, 0.5, 0.95]:
        check_every_loop(draw(height, width, lambda r, c: random.random() < density))

    slope = draw(height, width, lambda r, c: c / width < r / height + random.gauss(0, 0.2))
    check_every_loop(slope)
    check_every_loop(slope, ["".join(random.choice(["?", x]) for x in row) for row in slope])

# One loop through every row.
band = ["".join(".?"[c in (r, (r + 1) % SIZE)] for c in range(SIZE)) for r in range(SIZE)]
assert check_ambiguous(draw(SIZE, SIZE, lambda r, c: r == c), band) == 2 * SIZE

# A plain staircase has one answer, and none once a cell is moved to a longer row.
stairs = draw(SIZE, SIZE, lambda r, c: c <= r)
rows, columns = counts_of(stairs)
assert grids_in(run((rows, columns), [], 0), SIZE) == [(stairs, 0)]
rows[9] -= 1
rows[500] += 1
assert run((rows, columns), [], 1).endswith(
    "where columns 1-10 and rows 1-10 cross.\n"
    "  At least 55 must be filled there for columns 1-10: "
    f"{sum(columns[:10])} in all, with room for {10 * (SIZE - 10)} elsewhere.\n"
    "  At most 54 can be filled there for rows 1-10: 54 in all, with 0 known elsewhere.\n"
)
