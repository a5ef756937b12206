#!/usr/bin/env python3
"""Runs the built program on puzzles that take a long search, which is too slow in a plain test.

The puzzles are in hard/, each with the report that's expected of it, if that's compared in full.
"""
import pathlib
import sys

sys.dont_write_bytecode = True
from reports import *

FOLDER = pathlib.Path(__file__).parent / "hard"


def read_puzzle(name):
    """Returns the counts, which have to come first, and the further lines."""
    lines = (FOLDER / f"{name}.puzzle").read_text().splitlines()
    return [[int(word) for word in line.split()[1:]] for line in lines[:2]], lines[2:]


def report_on(name, options):
    return run(*read_puzzle(name), 0, options)


def check_whole_report(name, options):
    report = report_on(name, options)
    assert report == (FOLDER / f"{name}.report").read_text(), name
    return report


def check_every_way(name, direction=None):
    """The saved report is for this direction. The others differ only in their advice."""
    start = before_advice(check_whole_report(name, options_for(direction)))
    for other in [None] + DIRECTIONS:
        if other != direction:
            assert before_advice(report_on(name, options_for(other))) == start, (name, other)


def check_miscount(counts, known, count, reason):
    measured = ["r1c1 to r100c100: 47", f"r1c100 to r100c1: {count}"]
    report = run(counts, known + [f"diagonal {line}" for line in measured], 1)
    title, listed, heading, picture, ending = report.split("\n\n")
    assert (title, heading) == ("Measured diagonals", "No pattern matches")
    assert listed.split("\n") == [f"  {line}" for line in measured]
    assert grids_in(picture, 100)[0][0] == (known or ["?" * 100] * 100)
    assert bracketed_in(picture) == [(at, 99 - at) for at in range(100)]
    assert ending == f"The count of diagonal r1c100 to r100c1 is {count}, but {reason}.\n"


# An 8 by 8 lesson that keeps to one direction goes on to its last step, even with a high --loops.
next_step = report_on("8x8-seven-diagonals", options_for("down-right"))
assert "on the diagonal from r1c5 to r4c8\n" in next_step
check_whole_report("8x8-last-step", options_for("down-right"))
check_whole_report("8x8-many-loops", options_for("down-left") + ["--loops", "100"])

# With one slant's longer diagonals measured, there's a report for either direction, and for none.
check_every_way("8x8-one-slant")
check_every_way("9x9-one-slant")
check_every_way("10x10-one-slant", "down-left")

# One diagonal can make a large puzzle too hard.
check_too_hard(*read_puzzle("100x100-one-diagonal"))

# A plain miscount is reported, though the counts that the diagonal could have can't be worked out.
counts, known = read_puzzle("100x100-top-known")
check_miscount(counts, [], 500, "it has room for only 100")
check_miscount(counts, known, 4, "it already has 5 known to be filled")
