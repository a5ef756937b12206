"""Runs the built program, and checks its printed report against the puzzle."""
import os
import random
import re
import subprocess

SECONDS = 20  # Each run takes a few seconds at most, so this leaves room for a slow machine.
DIRECTIONS = ["down-right", "down-left"]


def counts_of(grid):
    return [row.count("#") for row in grid], [column.count("#") for column in zip(*grid)]


def draw(height, width, is_filled):
    return ["".join(".#"[is_filled(r, c)] for c in range(width)) for r in range(height)]


def attempt(counts, further_lines, options=()):
    lines = [name + " ".join(map(str, line)) for name, line in zip(["rows: ", "columns: "], counts)]
    command, text = [os.environ["PROGRAM"], *options], "\n".join(lines + further_lines)
    return subprocess.run(command, input=text, capture_output=True, text=True, timeout=SECONDS)


def run(counts, further_lines, exit_code, options=()):
    done = attempt(counts, further_lines, options)
    assert (done.returncode, done.stderr) == (exit_code, ""), (done.returncode, done.stderr)
    check_labels(done.stdout, counts)
    return done.stdout


def check_too_hard(counts, further_lines, options=()):
    done = attempt(counts, further_lines, options)
    assert (done.returncode, done.stdout) == (4, "") and "too hard" in done.stderr


def check_labels(report, counts):
    """Checks the names and counts around each grid."""
    rows, columns = counts
    pictures = [part.split("\n") for part in report.split("\n\n") if re.match(r" +c1\b", part)]
    assert pictures
    for lines in pictures:
        assert lines[0].split() == [f"c{at + 1}" for at in range(len(columns))]
        assert lines[len(rows) + 1].split() == [str(count) for count in columns]
        for at, (line, count) in enumerate(zip(lines[1:], rows)):
            assert line.lstrip().startswith(f"r{at + 1} ") and line.endswith(f" {count}")


def grids_in(report, height):
    """Returns each grid's symbols, and how many filled cells it has in brackets."""
    lines = re.findall(r"^ +r\d+ (.*) \d+$", report, re.MULTILINE)
    symbols = str.maketrans("", "", " []")
    return [
        ([line.translate(symbols) for line in grid], sum(line.count("[#]") for line in grid))
        for grid in (lines[at : at + height] for at in range(0, len(lines), height))
    ]


def bracketed_in(picture):
    rows = [re.findall(r"\[?[#.?]", line) for line in picture.split("\n")[1:]]
    return [(r, c) for r, row in enumerate(rows) for c, cell in enumerate(row) if cell[0] == "["]


def agrees(pattern, marks):
    return all(mark in ("?", cell) for row in zip(marks, pattern) for mark, cell in zip(*row))


def exchanged(pattern, loop):
    grid = [list(row) for row in pattern]
    for verb, row, column in re.findall(r"(empty|fill) r(\d+)c(\d+)", loop):
        grid[int(row) - 1][int(column) - 1] = "#" if verb == "fill" else "."
    return ["".join(row) for row in grid]


def named_diagonal(report, height, width, direction):
    """Returns the cells of the suggested diagonal, which has to run that way, from edge to edge."""
    ends = re.findall(r"r(\d+)c(\d+)", re.search("Next, count.*", report).group())
    top, start, bottom, end = (int(number) - 1 for number in ends[0] + ends[-1])
    is_rightward = start < end or (start == end and (top == 0) != (start == 0))
    assert direction in (None, "down-right" if is_rightward else "down-left")
    step = 1 if is_rightward else -1
    cells = [(row, start + step * (row - top)) for row in range(height)]
    cells = [(row, column) for row, column in cells if 0 <= column < width]
    assert (cells[0], cells[-1]) == ((top, start), (bottom, end))
    return cells


def filled_among(grid, cells):
    return sum(grid[row][column] == "#" for row, column in cells)


def diagonal_line(cells, count):
    top, bottom = (f"r{row + 1}c{column + 1}" for row, column in (cells[0], cells[-1]))
    return f"diagonal {top} to {bottom}: {count}"


def measure(hidden, diagonals):
    return [diagonal_line(cells, filled_among(hidden, cells)) for cells in diagonals]


def options_for(direction):
    return ["--direction", direction] if direction else []


def before_advice(report):
    return re.split(r"^(?:Next, count|No \S* ?diagonal)", report, flags=re.MULTILINE)[0]


def check_ambiguous(hidden, known=(), diagonals=(), direction=None):
    """Returns the number of undecided cells."""
    lines = list(known) + measure(hidden, diagonals)
    report = run(counts_of(hidden), lines, 0, options_for(direction))
    return check_report(hidden, known, diagonals, direction, report)


def check_report(hidden, known, diagonals, direction, report):
    counts = counts_of(hidden)
    (pattern, _), (marks, _), (same, count), (other, other_count) = grids_in(report, len(hidden))
    loops = re.findall(r"^  \d+\. (.*(?:\n     .*)*)$", report, re.MULTILINE)
    changed = [exchanged(pattern, loop) for loop in loops]
    assert changed and pattern not in changed and same == pattern
    for answer in [hidden, pattern, other] + changed:
        assert counts_of(answer) == counts and agrees(answer, known) and agrees(answer, marks)
        assert measure(answer, diagonals) == measure(hidden, diagonals)

    diagonal = named_diagonal(report, len(hidden), len(hidden[0]), direction)
    assert (count, other_count) == (filled_among(pattern, diagonal), filled_among(other, diagonal))
    assert count != other_count
    assert f"above has {count} there" in report and f"and has {other_count}:" in report
    return sum(row.count("?") for row in marks)


def coin(_row, _column):
    return random.random() < 0.5
