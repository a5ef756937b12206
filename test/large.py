#!/usr/bin/env python3
"""Runs the built program on large puzzles, and checks the printed report against each puzzle."""
import os
import random
import re
import subprocess

SIZE = 1000


def counts_of(grid):
    return [row.count("#") for row in grid], [column.count("#") for column in zip(*grid)]


def draw(height, width, is_filled):
    return ["".join(".#"[is_filled(r, c)] for c in range(width)) for r in range(height)]


def run(counts, known, exit_code):
    lines = [name + " ".join(map(str, line)) for name, line in zip(["rows: ", "columns: "], counts)]
    text = "\n".join(lines + known)
    done = subprocess.run([os.environ["PROGRAM"]], input=text, capture_output=True, text=True)
    assert (done.returncode, done.stderr) == (exit_code, ""), (done.returncode, done.stderr)
    return done.stdout


def grids_in(report, height):
    """Returns each grid's symbols, and how many filled cells it has in brackets."""
    lines = re.findall(r"^ +r\d+ (.*) \d+$", report, re.MULTILINE)
    symbols = str.maketrans("", "", " []")
    return [
        ([line.translate(symbols) for line in grid], sum(line.count("[#]") for line in grid))
        for grid in (lines[at : at + height] for at in range(0, len(lines), height))
    ]


def agrees(pattern, marks):
    return all(mark in ("?", cell) for row in zip(marks, pattern) for mark, cell in zip(*row))


def exchanged(pattern, loop):
    grid = [list(row) for row in pattern]
    for verb, row, column in re.findall(r"(empty|fill) r(\d+)c(\d+)", loop):
        grid[int(row) - 1][int(column) - 1] = "#" if verb == "fill" else "."
    return ["".join(row) for row in grid]


def check_ambiguous(hidden, known=()):
    """Returns the number of undecided cells."""
    counts = counts_of(hidden)
    report = run(counts, list(known), 0)
    (pattern, _), (marks, _), (same, count), (other, other_count) = grids_in(report, len(hidden))
    loops = re.findall(r"^  \d+\. ((?:.*,\n)*.*)$", report, re.MULTILINE)
    changed = [exchanged(pattern, loop) for loop in loops]
    assert changed and pattern not in changed and same == pattern
    for answer in [hidden, pattern, other] + changed:
        assert counts_of(answer) == counts and agrees(answer, known) and agrees(answer, marks)

    assert count != other_count
    assert f"above has {count} there" in report and f"and has {other_count}:" in report
    return sum(row.count("?") for row in marks)


def coin(_row, _column):
    return random.random() < 0.5


random.seed(1)
noise = draw(SIZE, SIZE, coin)
assert check_ambiguous(noise) == SIZE * SIZE
check_ambiguous(noise, ["".join("?" if random.random() < 0.01 else x for x in r) for r in noise])
check_ambiguous(draw(50_000, 3, coin))
check_ambiguous(draw(3, 50_000, coin))

# A staircase of 2 by 2 blocks, each of which can be filled in two ways.
assert check_ambiguous(draw(SIZE, SIZE, lambda r, c: c // 2 < r // 2 or c == r)) == 2 * SIZE

# One loop through every row.
band = ["".join(".?"[c in (r, (r + 1) % SIZE)] for c in range(SIZE)) for r in range(SIZE)]
assert check_ambiguous(draw(SIZE, SIZE, lambda r, c: r == c), band) == 2 * SIZE

# A plain staircase has one answer, and none once a cell is moved to a longer row.
stairs = draw(SIZE, SIZE, lambda r, c: c <= r)
rows, columns = counts_of(stairs)
assert grids_in(run((rows, columns), [], 0), SIZE) == [(stairs, 0)]
rows[9] -= 1
rows[500] += 1
assert "where columns 1-10 and rows 1-10 cross" in run((rows, columns), [], 1)
