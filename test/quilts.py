"""Helpers for the scripts here, which run the built program and check it without any of its code."""
import os
import subprocess
from pathlib import Path

SAMPLES = Path(__file__).resolve().parent.parent / "samples"


def run(name, seed, options, kept=(), timeout=60):
    """Runs it on one of the supplied samples, with the rows of `kept` as its standard input."""
    command = [os.environ["PROGRAM"], SAMPLES / f"{name}.txt", "--seed", str(seed), *map(str, options)]
    return subprocess.run(command, input="\n".join(kept).encode(), capture_output=True, timeout=timeout)


def grow(name, seed, options, kept=(), timeout=60, may_give_up=False):
    """Returns the lines that it printed, or None if it may give up and did."""
    result = run(name, seed, options, kept, timeout)
    if may_give_up and result.returncode == 1 and b"gave up" in result.stderr and not result.stdout:
        return None
    assert result.returncode == 0, (result.args, result.stderr)
    return result.stdout.decode().splitlines()


def square(side):
    return ["--width", side, "--height", side]


def seams(rows):
    across = {("across", *pair) for row in rows for pair in zip(row, row[1:])}
    down = {("down", *pair) for upper, lower in zip(rows, rows[1:]) for pair in zip(upper, lower)}
    return across | down


def check(quilt, name, wanted):
    """`wanted` has the quilt's rows, with a dot where any patch will do."""
    sample = [line for line in (SAMPLES / f"{name}.txt").read_text().splitlines() if line.isalnum()]
    assert seams(quilt) <= seams(sample), name
    for row, wanted_row in zip(quilt, wanted, strict=True):
        assert all(want in (".", got) for got, want in zip(row, wanted_row, strict=True)), (name, row)


def edged(width, height):
    return ["a" * width] + ["a" + "." * (width - 2) + "a"] * (height - 2) + ["a" * width]


def bordered(rows, depth):
    strip = ["a" * (len(rows[0]) + 2 * depth)] * depth
    return strip + ["a" * depth + row + "a" * depth for row in rows] + strip


def pasted(rows, top, left, piece):
    """It counts from 1, as --redo does."""
    rows = list(rows)
    for y, part in enumerate(piece, top - 1):
        rows[y] = rows[y][: left - 1] + part + rows[y][left - 1 + len(part) :]
    return rows
